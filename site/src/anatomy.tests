test "a part's points slide from the fish's to the bird's" {
  part = Part { fish: "M 0 10 L 20 30 Z", bird: "M 100 10 L 0 50 Z" }
  expect part.at(0.0) == "M 0.0 10.0 L 20.0 30.0 Z"
  expect part.at(0.25) == "M 25.0 10.0 L 15.0 35.0 Z"
  expect part.at(1.0) == "M 100.0 10.0 L 0.0 50.0 Z"
}

fn commands(path: Str) -> List<Text> {
  path.words().list().map(piece => if piece.to_float() is none { Text(piece) } else { "0" })
}

test "the two drawings of each part have the same points" {
  for part in [body, belly, gill, mouth, beak, legs, belly_fin] {
    expect commands(part.fish) == commands(part.bird)
  }

  for fan in [side_fin, back_fin, tail] { expect fan.fish.size == fan.bird.size }
}

test "the side fin grows into a wing" {
  expect Anatomy(0.0).near_wing.outline.starts_with("M 64.0 48.0 Q 57.0 42.0 47.0 44.0 ")
  expect Anatomy(0.425).near_wing.outline.starts_with("M 63.5 48.0 Q 56.5 28.5 32.0 26.0 ")
  expect Anatomy(1.0).near_wing.outline.starts_with("M 63.0 48.0 Q 56.0 15.0 17.0 8.0 ")
}

test "no two percentages give the same creature" {
  creatures = List.filled_by(101, percent => Anatomy(F64(percent) / 100.0))
  for percent in 1..=100 { expect creatures[percent] != creatures[percent - 1] }
}
