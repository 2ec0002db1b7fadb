test "every room can be finished by laying its arrangement" {
  for room in Room.all {
    var puzzle = room.puzzle()
    expect 3 <= puzzle.floor.tiles.size <= puzzle.answer.tiles.size / 3
    for spot, word in copy puzzle.answer.tiles {
      if not puzzle.fixed.has(spot) { puzzle.lay(spot, word) }
    }

    expect puzzle.floor.is_complete()
  }
}

expect Room.great_hall.puzzle().fish() == "FISH" and Room.great_hall.puzzle().bird() == "FOWL"
