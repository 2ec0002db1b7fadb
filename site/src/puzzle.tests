import ./floor { at, floor_of }
import ./rooms { Room }

pub fn puzzle_of(plan: List<Text>) -> Puzzle { Puzzle.read(plan) else panic("it breaks the rules") }

pub fn doorstep() -> Puzzle {
  puzzle_of(["back buck DUCK", "bask busk dusk", "BASS bask BUSK"])
}

test "a puzzle starts with only its fixed tiles, which always include the two ends" {
  expect doorstep().floor.write() == [". . DUCK", ". . .", "BASS . BUSK"]
  puzzle = puzzle_of(["back buck duck", "bask busk dusk", "bass bask busk"])
  expect puzzle.floor.write() == [". . DUCK", ". . .", "BASS . ."]
  expect (puzzle.fish(), puzzle.bird()) == ("BASS", "DUCK")
}

test "a fixed tile can't be changed or lifted" {
  var puzzle = doorstep()
  expect puzzle.lay(at(2, 2), "BUSY") fails Refusal.fixed
  puzzle.lift(at(2, 2))
  expect puzzle == doorstep()
}

test "a word needn't be the arrangement's, and starting over lifts it" {
  var puzzle = doorstep()
  puzzle.lay(at(1, 0), "PASS")
  expect puzzle.laid_spots() == [at(1, 0)]
  puzzle.start_over()
  expect puzzle == doorstep()
}

test "only a completed arrangement from a fish to a bird can be cut" {
  expect Puzzle.read(["back buck DUCK", "bask . dusk", "BASS bask busk"]) is none
  expect Puzzle.read(["back buck LUCK", "bask busk buck", "BASS bask busk"]) is none
  expect Puzzle.read(["back buck DUCK", "bask busk dusk", "MASK bask busk"]) is none
}

test "the next tile is a stuck one, or else the nearest with the fewest words" {
  var puzzle = doorstep()
  expect puzzle.next_spot(at(2, 0)) == at(2, 1)
  expect puzzle.next_spot(at(0, 2)) == at(1, 2)
  puzzle.lay(at(0, 0), "WREN")
  expect puzzle.next_spot(at(2, 2)) == at(0, 1)
}

test "a saved position is resumed, unless its shape or a fixed tile is different" {
  var puzzle = doorstep()
  saved = floor_of([". LUCK DUCK", "PASS . .", "BASS . BUSK"])
  puzzle.resume(saved)
  expect puzzle.floor == saved and puzzle.laid_spots() == [at(0, 1), at(1, 0)]

  puzzle.resume(floor_of([". . DUCK", ". . .", "BASS . BUSY"]))
  puzzle.resume(floor_of([". . DUCK", ". . .", "BASS . ."]))
  puzzle.resume(floor_of([". . DUCK .", ". . . .", "BASS . BUSK ."]))
  expect puzzle.floor == saved
}

fn after_filling_singles(position: List<Text>) -> List<Text> {
  var puzzle = doorstep()
  puzzle.resume(floor_of(position))
  puzzle.fill_singles()
  puzzle.floor.write()
}

test "a tile that only becomes a single during a press waits for the next" {
  var puzzle = Room.kitchen.puzzle()
  puzzle.fill_singles()
  expect puzzle.floor.write()[..2] == [". SLOW . PROW CROW", ". . . PLOW PROW"]
  puzzle.fill_singles()
  expect puzzle.laid_spots() == [at(0, 2), at(0, 3), at(1, 4)]
  expect puzzle.floor.single(at(2, 4)) == "PROP"
}

// The middle tile's one word is DUCK, and the one below it has only BASK.
test "of two singles that clash, the first in reading order is laid" {
  expect after_filling_singles([". DOCK DUCK", ". . DUSK", "BASS . BUSK"])
    == [". DOCK DUCK", ". DUCK DUSK", "BASS . BUSK"]
}

// The top left and the middle both have only BUSK, which is down once already.
test "a single that would be a word's third use is left, and those after it are still laid" {
  expect after_filling_singles([". DUSK DUCK", "BASK . .", "BASS . BUSK"])
    == ["BUSK DUSK DUCK", "BASK . .", "BASS BASK BUSK"]
}
