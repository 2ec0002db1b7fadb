// Why a dead end is one. Each finished floor is a "way", and the search never strikes out a word of
// a way that it still admits. None of this runs.
part of solver

// A way gives each tile a word, so that neighbors are linked and no three tiles are the same.
spec fn is_way(way: [Int], neighbors: [List<Int>]) -> Bool {
  way.size == neighbors.size
    and has_no_triple(way)
    and every tile, others in neighbors { are_linked(way, tile, others) }
}

spec fn are_linked(way: [Int], tile: Int, others: [Int]) -> Bool {
  0 <= tile < way.size
    and 0 <= way[tile] < links.size
    and every other in others { 0 <= other < way.size and links[way[tile]].has(way[other]) }
}

spec fn has_no_triple(way: [Int]) -> Bool {
  every word: Int { way.count(laid => laid == word) <= 2 }
}

// None of the way's words has been struck out.
spec fn admits(options: [List<Int>], way: [Int]) -> Bool {
  options.size == way.size and every tile, word in way { options[tile].has(word) }
}

spec fn index_in_list(word: Str) -> Int { words.listed.find(word) else 0 }

spec fn way_of(finished: Floor, spots: [Spot]) -> [Int] {
  spots.map(spot => index_in_list(finished.tiles.get(spot) else ""))
}

// The search only takes tiles for neighbors if they are.
spec fn borders(neighbors: [List<Int>], spots: [Spot]) -> Bool {
  neighbors.size == spots.size and every tile, others in neighbors {
    every other in others {
      0 <= other < spots.size and spots[tile].touches(spots[other])
    }
  }
}

spec fn are_distinct(spots: [Spot]) -> Bool {
  every later in 0..spots.size {
    every earlier in 0..later { spots[earlier] != spots[later] }
  }
}

spec fn are_marked(indexes: [Int], marks: [Bool]) -> Bool {
  every index in indexes { 0 <= index < marks.size and marks[index] }
}

proof fn floor_is_way(finished: Floor, spots: [Spot], neighbors: [List<Int>]) {
  require has_every_link() and borders(neighbors, spots) and are_distinct(spots)
  require every spot in spots { finished.tiles.has(spot) }
  claim is_way(way_of(finished, spots), neighbors)

  way = way_of(finished, spots)

  // Each tile's word is in the list, so the way stands for the same words.
  prove every tile, spot in spots {
    0 <= way[tile] < words.listed.size and finished.tiles.get(spot) == words.listed[way[tile]]
  }

  // So neighbors are linked, by the floor's first rule.
  prove every tile, others in neighbors { are_linked(way, tile, others) }

  // And no word is on three tiles, by its second.
  prove every word: Int { way.count(laid => laid == word) <= 2 } by {
    if 0 <= word < words.listed.size {
      counts_no_more(finished.tiles, spots, way, word, words.listed[word])
    }
  }
}

// By induction, taking the first spot's tile off the floor each time.
proof fn counts_no_more(tiles: Map<Spot, Text>, spots: [Spot], way: [Int], index: Int, word: Text) {
  require are_distinct(spots) and way.size == spots.size
  require every tile, spot in spots {
    if way[tile] == index { tiles.get(spot) == word }
  }

  claim way.count(laid => laid == index) <= tiles.values().count(laid => laid == word)
  decreases spots.size

  if spots.size > 0 {
    counts_no_more(without(tiles, spots[0]), spots[1..], way[1..], index, word)
  }
}

// A tile that's down to one word has that word in every way that's admitted.
proof fn settled_are_used(options: [List<Int>], way: [Int], word: Int) {
  require admits(options, way)
  claim times_settled(options, word) <= way.count(laid => laid == word)

  if way.size > 0 { settled_are_used(options[1..], way[1..], word) }
}
