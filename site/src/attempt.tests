import ./floor { at }
import ./puzzle { doorstep }

fn begun() -> Puzzle {
  var puzzle = doorstep()
  puzzle.lay(at(2, 1), "BASK") catch _ { panic("it fits") }
  puzzle
}

test "a new attempt has only its fixed tiles, and a word or any help touches it" {
  var attempt = Attempt.begin("first", begun())
  expect attempt.puzzle == doorstep() and attempt.is_untouched()
  match each("word", "hint", "offer") {
    "word" => attempt.puzzle.lay(at(2, 1), "BASK")
    "hint" => attempt.take_hint()
    else => attempt.use_offer()
  }

  expect not attempt.is_untouched()
}

test "with no record, an attempt's help is unknown once a word is down" {
  expect Attempt.resume("", doorstep(), none).help == no_help
  expect Attempt.resume("", begun(), none).help == unrecorded
  expect Attempt.resume("", begun(), no_help).help == no_help
  expect Attempt.resume("", doorstep(), unrecorded).help == unrecorded
}

test "help is shared within an attempt, without being counted twice, and never with another" {
  var here = Attempt.begin("first", doorstep())
  here.take_hint()
  var there = copy here
  there.take_hint()
  here.use_offer()
  here.share_help(there)
  expect here.help == Help { hints: 2, used_offer: true, is_recorded: true }

  var next = Attempt.begin("second", doorstep())
  next.share_help(here)
  expect next.help == no_help
}
