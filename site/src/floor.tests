pub fn floor_of(rows: List<Text>) -> Floor { Floor.read(rows) else panic("it breaks the rules") }

pub fn at(row: Line, column: Line) -> Spot { Spot { row, column } }

test "a word has to be one letter from each filled neighbor" {
  var floor = floor_of(["BASS . BANK", ". . ."])
  expect floor.lay(at(0, 1), "PASS") fails Refusal.clashes("BANK")
  expect floor.lay(at(0, 1), "BASS") fails Refusal.clashes("BASS")
  expect floor.lay(at(0, 1), "BASX") fails Refusal.unlisted
  expect floor.lay(at(2, 0), "BASK") fails Refusal.off_the_floor
  floor.lay(at(0, 1), "BASK")
  expect floor.write() == ["BASS BASK BANK", ". . ."]
}

test "tiles that share only a corner, or end one row and begin the next, aren't neighbors" {
  var floor = floor_of([". BASS", ". ."])
  floor.lay(at(1, 0), "WREN")
  expect floor.write() == [". BASS", "WREN ."]
}

test "a word may appear twice, and a third time only once one has been lifted" {
  var floor = floor_of(["BASS . BASS", ". . ."])
  expect floor.lay(at(1, 1), "BASS") fails Refusal.used_up
  floor.lay(at(0, 0), "BASS")
  floor.lift(at(0, 0))
  floor.lay(at(1, 1), "BASS")
  expect floor.write() == [". . BASS", ". BASS ."]
}

test "a tile is impossible when nothing fits, though not when what fits is used up" {
  expect floor_of(["FISH . FOWL", ". . ."]).outlook(at(0, 1)) == :impossible
  expect floor_of(["FISH . FAST", ". . ."]).outlook(at(0, 1)) == :open(["FIST"])
  crowded = floor_of(["FISH . FAST", ". . .", "FIST . FIST"])
  expect crowded.outlook(at(0, 1)) == :used_up(["FIST"])
}

test "a tile with no filled neighbor takes any word" {
  expect floor_of(["FISH .", ". ."]).outlook(at(1, 1)) == :open(words.listed)
}

test "a floor is complete when every tile is filled" {
  expect floor_of(["BASS PASS", "MASS LASS"]).is_complete()
  expect not floor_of(["BASS PASS", "MASS ."]).is_complete()
}

test "rows that are ragged, too few or against the rules aren't read" {
  expect Floor.read([]) is none
  expect Floor.read(["BASS PASS"]) is none
  expect Floor.read(["BASS PASS", "MASS"]) is none
  expect Floor.read(["BASS DUCK", ". ."]) is none
  expect Floor.read([". . . . . . .", ". . . . . . ."]) is none
}

test "a floor is part of another that has its shape and all of its words" {
  whole = floor_of(["BASS PASS", "MASS LASS"])
  expect whole.is_part_of(whole) and floor_of([". .", ". ."]).is_part_of(whole)
  expect floor_of(["BASS .", ". LASS"]).is_part_of(whole)
  expect not whole.is_part_of(floor_of(["BASS .", ". LASS"]))
  expect not floor_of(["BASS .", ". MASS"]).is_part_of(whole)
  expect not floor_of(["BASS . .", ". . ."]).is_part_of(whole)
}

test "a single is an empty tile with one word left to take" {
  floor = floor_of([". . DUCK", ". . .", "BASS . BUSK"])
  expect floor.has_singles()
  for spot in floor.shape.spots() {
    expect floor.single(spot) == if spot == at(2, 1) { some("BASK") } else { none }
  }

  // DUSK fits too, but it's down twice.
  expect floor_of(["DUCK . BUSK", ". . .", "DUSK . DUSK"]).single(at(0, 1)) == "BUCK"
}

test "a tile that's filled, impossible or used up isn't a single" {
  expect floor_of(["FISH FIST FAST", ". . ."]).single(at(0, 1)) is none
  expect floor_of(["FISH . FOWL", ". . ."]).single(at(0, 1)) is none
  expect floor_of(["FISH . FAST", ". . .", "FIST . FIST"]).single(at(0, 1)) is none
  expect not floor_of([". .", ". ."]).has_singles()
  expect not floor_of(["BASS PASS", "MASS LASS"]).has_singles()
}
