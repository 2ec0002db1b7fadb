test "a word is linked to just the words that are one letter from it" (pick: u16) {
  word = words.listed[pick % words.listed.size]
  linked = links[index_of(word)].map(index => words.listed[index])
  expect linked.sorted() == words.listed.filter(other => words.are_one_apart(word, other))
}

// Only the true distances are 0 at the start, and otherwise one more than the nearest link's.
test "each distance is that of the shortest ladder" {
  start = each("FISH", "FOWL", "ECHO")
  steps = steps_from(start)
  for index, word in words.listed {
    nearest = links[index].filter_map(next => steps[next]).min()
    expect steps[index] == if word == start { some(0) } else { nearest.map(count => count + 1) }
  }
}

test "a word's place is its distance from each end" {
  scale = Scale("BASS", "DUCK")
  expect scale.place("BASS") == Place { from_fish: 0, from_bird: 4 }
  expect scale.place("BASK") == Place { from_fish: 1, from_bird: 3 }
  expect scale.place("LUCK") == Place { from_fish: 4, from_bird: 1 }
  expect scale.place("ECHO") is none
}

expect Place { from_fish: 1, from_bird: 3 }.percent_bird() == 25
expect Place { from_fish: 4, from_bird: 1 }.percent_bird() == 80

test "a ladder joins every fish to every bird" {
  scale = Scale("FISH", "FOWL")
  expect (words.fishes + words.birds).all(word => scale.place(word) is not none)
}
