import random
import ./floor { at }
import ./puzzle { doorstep }
import ./rooms { Room }

fn advice_for(puzzle: Puzzle, wanted: Spot) -> Advice {
  hint(puzzle, Scale(puzzle.fish(), puzzle.bird()), wanted, puzzle.answer).advice
}

test "a hint builds on a word that isn't the arrangement's" {
  var puzzle = doorstep()
  expect advice_for(puzzle, at(0, 0)) == :lay(at(0, 0), "BACK")
  puzzle.lay(at(0, 1), "BUCK")
  puzzle.lay(at(1, 2), "BUCK")
  puzzle.lay(at(0, 0), "BACK")
  expect advice_for(puzzle, at(1, 0)) == :lay(at(1, 0), "BASK")
}

test "a hint says whether one lift is enough" {
  var puzzle = doorstep()
  puzzle.lay(at(0, 0), "WREN")
  expect advice_for(puzzle, at(1, 1)) == :lift(at(0, 0), "WREN", true, true)
  puzzle.lay(at(1, 1), "ECHO")
  expect advice_for(puzzle, at(0, 1)) == :lift(at(0, 0), "WREN", true, false)
}

test "following the hints finishes any floor, whatever was laid before" {
  set_time_limit(120s)
  var puzzle = each(Room.all).puzzle(), rng = random.new(each(1, 2, 3))
  for _ in 0..1 + rng.below(12) {
    spot = rng.choice(puzzle.floor.empty_spots()) else break
    :open(offered) = puzzle.floor.outlook(spot) else continue
    puzzle.lay(spot, offered[rng.below(offered.size)])
  }

  scale = Scale(puzzle.fish(), puzzle.bird())
  var goal = puzzle.answer, is_promised = false
  while puzzle.floor.empty_spots().first() is some(wanted) {
    next = hint(puzzle, scale, wanted, goal)
    goal = next.goal
    match next.advice {
      :lay(spot, word) => {
        puzzle.lay(spot, word)
        is_promised = true
      }
      :lift(spot, _, _, is_enough) => {
        expect not is_promised
        puzzle.lift(spot)
        is_promised = is_enough
      }
    }
  }
}
