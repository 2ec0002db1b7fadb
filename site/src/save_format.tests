test "salvaging misses no part of a save" (saved: Saved) {
  expect salvage(json.encode(saved)) == saved
}
