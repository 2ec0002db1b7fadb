test "a new puzzle has its size, its few fixed tiles, and somewhere to start" {
  set_time_limit(120s)
  (extent, tiles, fixed) =
    each((Extent.small, 16, 5), (Extent.medium, 25, 7), (Extent.large, 36, 10))
  made = new_puzzle(extent, each(0..15))
  expect made.answer.tiles.size == tiles and made.floor.tiles.size == fixed
  expect made.floor.empty_spots().all(spot => made.floor.outlook(spot) is :open(_))

  // It's saved as a plan, and has to come back the same.
  restored = Puzzle.read(made.plan()) else panic("its plan can't be read")
  expect restored.answer == made.answer and restored.floor == made.floor
}

test "different seeds give different floors" {
  expect Set.of(List.filled_by(10, seed => new_puzzle(:small, seed).plan())).size == 10
}
