test "a word is linked to just the words that are one letter from it" {
  set_time_limit(120s)
  for word in words.listed {
    linked = links[index_of(word)].map(index => words.listed[index])
    expect linked.sorted() == words.listed.filter(other => words.are_one_apart(word, other))
  }
}

test "no link is missing, as the proof of a dead end supposes" {
  set_time_limit(120s)
  set_max_claim_steps(1_000_000_000)
  claim has_every_link()
  expect links.size == words.listed.size
}

// Only the true distances are 0 at the start, and otherwise one more than the nearest link's.
test "each distance is that of the shortest ladder" {
  start = each(words.fishes + words.birds + ["ECHO"])
  steps = steps_from(start)
  for index, word in words.listed {
    nearest = links[index].filter_map(next => steps[next]).min()
    expect steps[index] == if word == start { some(0) } else { nearest.map(count => count + 1) }
  }
}

test "a scale gives a word's distance from each end" {
  scale = Scale("BASS", "DUCK")
  expect scale.distances("BASS") == Distances { from_fish: 0, from_bird: 4 }
  expect scale.distances("BASK") == Distances { from_fish: 1, from_bird: 3 }
  expect scale.distances("LUCK") == Distances { from_fish: 4, from_bird: 1 }
  expect scale.distances("ECHO") is none
}

expect Distances { from_fish: 1, from_bird: 3 }.percent_bird() == 25
expect Distances { from_fish: 4, from_bird: 1 }.percent_bird() == 80

test "a ladder joins every fish to every bird" {
  scale = Scale("FISH", "FOWL")
  expect (words.fishes + words.birds).all(word => scale.distances(word) is not none)
}

// This tries every pair of ends that a floor may have, and every two words that may be neighbors.
test "between ends four steps apart, one letter changes a creature by at most a quarter" {
  set_time_limit(120s)
  var largest = 0
  for fish in words.fishes {
    for bird in words.birds {
      scale = Scale(fish, bird)
      if (scale.distances(bird)?.from_fish else 0) < 4 { continue }
      percents = List.filled_by(links.size, index => scale.distances_at(index)?.percent_bird())
      for index, linked in links {
        percent = percents[index] else continue
        for next in linked {
          largest = max(largest, (percents[next] else panic("a ladder reaches it")) - percent)
        }
      }
    }
  }

  expect largest == 25
}
