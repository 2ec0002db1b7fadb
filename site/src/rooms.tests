import ./floor { Floor, Spot }
import ./ladder { Scale }
import ./puzzle { bird_spot, fish_spot }

test "every room can be finished by laying its arrangement" {
  for room in Room.all {
    var puzzle = room.puzzle()
    expect 3 <= puzzle.floor.tiles.size <= puzzle.answer.tiles.size / 3
    for spot, word in copy puzzle.answer.tiles {
      if not puzzle.fixed.has(spot) { puzzle.lay(spot, word) }
    }

    expect puzzle.floor.is_complete()
  }
}

expect Room.great_hall.puzzle().fish() == "FISH" and Room.great_hall.puzzle().bird() == "FOWL"

pub fn expect_gradual(puzzle: Puzzle, min_steps: Int, max_change: Int) {
  (shape, scale) = (puzzle.answer.shape, Scale(puzzle.fish(), puzzle.bird()))
  expect (scale.distances(puzzle.bird())?.from_fish else 0) >= min_steps

  var percents = Map<Spot, Int>()
  for spot, word in puzzle.answer.tiles {
    percents[spot] = scale.distances(word)?.percent_bird() else panic("{word} is an egg")
  }

  expect percents[fish_spot(shape)] == 0 and percents[bird_spot(shape)] == 100
  for spot, percent in percents {
    expect percents.all(
      (other, next) => not spot.touches(other) or (percent - next).abs() <= max_change
    )
  }
}

// The Pantry's ends are only three steps apart, by way of HARP and HARK, so it changes by thirds.
test "every room changes gradually, from all fish to all bird" {
  room = each(Room.all)
  (min_steps, max_change) = if room == :pantry { (3, 34) } else { (4, 25) }
  expect_gradual(room.puzzle(), min_steps, max_change)
}

test "any part of a room's arrangement is written and read back as it was" (kept: List<Spot>) {
  for room in Room.all {
    position = room.puzzle().answer.keeping(kept)
    expect Floor.read(position.write()) == position
  }
}
