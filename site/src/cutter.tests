import ./rooms { expect_gradual }

test "a new puzzle has its size, its few fixed tiles, and somewhere to start" {
  set_time_limit(120s)
  (extent, tiles, fixed) =
    each((Extent.small, 16, 5), (Extent.medium, 25, 7), (Extent.large, 36, 10))
  made = new_puzzle(extent, each(0..15))
  expect made.answer.tiles.size == tiles and made.floor.tiles.size == fixed
  expect made.floor.empty_spots().all(spot => made.floor.outlook(spot) is :open(_))

  // It's saved as a plan, and has to come back the same.
  restored = Puzzle.read(made.plan()) else panic("its plan can't be read")
  expect restored.answer == made.answer and restored.floor == made.floor
}

test "different seeds give different floors" {
  expect Set.of(List.filled_by(10, seed => new_puzzle(:small, seed).plan())).size == 10
}

test "a new floor changes gradually, from all fish to all bird" {
  set_time_limit(120s)
  expect_gradual(new_puzzle(each(Extent.all), each(0..15)), 4, 25)
}

test "a new floor's fixed tiles are spread over it" {
  extent = each(Extent.all)
  shape = Shape { rows: extent.side, columns: extent.side }
  var rng = random.new(each(0..15))
  fixed = spread_out(shape, extent.extra_fixed, edit rng) + [fish_spot(shape), bird_spot(shape)]
  expect fixed.all(spot => not fixed.any(other => spot.touches(other)))
  expect shape.spots().all(spot => fixed.any(other => spot.steps_to(other) <= 2))
}
