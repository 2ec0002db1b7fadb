import ./album { finish_of }
import ./helpers { finish_a, finish_b, finish_c }
import ./medals { Help, no_help }
import ./puzzle { doorstep }

fn with_hints(rows: List<Text>, hints: Size) -> Finish {
  finish_of(:doorstep, doorstep(), rows, Help { ..no_help, hints })
}

test "a finish is kept only if the album has its words, and storage has them with no worse a result" {
  finish = with_hints(finish_b, 1)
  (better, worse) = (with_hints(finish_b, 0), with_hints(finish_b, 2))
  expect Verdict.of(finish, finish, each(finish, better)) == :kept
  expect Verdict.of(finish, finish, each(worse, with_hints(finish_c, 1))) == :unsaved
  expect Verdict.of(finish, finish, none) == :unsaved
}

test "a finish that isn't kept is told what the album has instead" {
  finish = with_hints(finish_b, 1)
  equal = with_hints(finish_c, 1)
  better = each(with_hints(finish_a, 1), with_hints(finish_b, 0))
  expect Verdict.of(finish, equal, equal) == :equaled(equal)
  expect Verdict.of(finish, better, better) == :beaten(better)
  expect Verdict.of(finish, none, none) == :missing
}
