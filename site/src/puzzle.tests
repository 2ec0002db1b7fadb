import ./floor { at, floor_of }

pub fn puzzle_of(plan: List<Text>) -> Puzzle { Puzzle.read(plan) else panic("it breaks the rules") }

pub fn doorstep() -> Puzzle {
  puzzle_of(["back buck DUCK", "bask busk dusk", "BASS bask BUSK"])
}

test "a puzzle starts with only its fixed tiles, which always include the two ends" {
  expect doorstep().floor.write() == [". . DUCK", ". . .", "BASS . BUSK"]
  puzzle = puzzle_of(["back buck duck", "bask busk dusk", "bass bask busk"])
  expect puzzle.floor.write() == [". . DUCK", ". . .", "BASS . ."]
  expect (puzzle.fish(), puzzle.bird()) == ("BASS", "DUCK")
}

test "a fixed tile can't be changed or lifted" {
  var puzzle = doorstep()
  expect puzzle.lay(at(2, 2), "BUSY") fails Refusal.fixed
  puzzle.lift(at(2, 2))
  expect puzzle == doorstep()
}

test "a word needn't be the arrangement's, and starting over lifts it" {
  var puzzle = doorstep()
  puzzle.lay(at(1, 0), "PASS")
  expect puzzle.laid_spots() == [at(1, 0)]
  puzzle.start_over()
  expect puzzle == doorstep()
}

test "only a completed arrangement from a fish to a bird can be cut" {
  expect Puzzle.read(["back buck DUCK", "bask . dusk", "BASS bask busk"]) is none
  expect Puzzle.read(["back buck LUCK", "bask busk buck", "BASS bask busk"]) is none
  expect Puzzle.read(["back buck DUCK", "bask busk dusk", "MASK bask busk"]) is none
}

test "the next tile is a stuck one, or else the nearest with the fewest words" {
  var puzzle = doorstep()
  expect puzzle.next_spot(at(2, 0)) == at(2, 1)
  expect puzzle.next_spot(at(0, 2)) == at(1, 2)
  puzzle.lay(at(0, 0), "WREN")
  expect puzzle.next_spot(at(2, 2)) == at(0, 1)
}

test "a saved position is resumed, unless its shape or a fixed tile is different" {
  var puzzle = doorstep()
  saved = floor_of([". LUCK DUCK", "PASS . .", "BASS . BUSK"])
  puzzle.resume(saved)
  expect puzzle.floor == saved and puzzle.laid_spots() == [at(0, 1), at(1, 0)]

  puzzle.resume(floor_of([". . DUCK", ". . .", "BASS . BUSY"]))
  puzzle.resume(floor_of([". . DUCK", ". . .", "BASS . ."]))
  puzzle.resume(floor_of([". . DUCK .", ". . . .", "BASS . BUSK ."]))
  expect puzzle.floor == saved
}
