// Word ladders, which say how far each word is from the fish and from the bird.
import ./words

// For the index of each word in the list, the indexes of the words one letter from it.
pub const links: List<List<Int>> = find_links()

// No link is missing. A proof can't see into so large a constant, so claims take this as a premise,
// and ladder.tests checks it for every word.
pub spec fn has_every_link() -> Bool {
  links.size == words.listed.size and every index, word in words.listed {
    every next, other in words.listed {
      if words.are_one_apart(word, other) { links[index].has(next) }
    }
  }
}

// Words are one letter apart when they're the same with one letter blanked, as in "_ISH".
fn find_links() -> List<List<Int>> {
  var families = Map<Text, List<Int>>()
  for index, word in words.listed {
    for blank in 0..word.size {
      families.get_or_insert("{word[..blank]}_{word[blank + 1..]}", []).push(index)
    }
  }

  var found = List.filled(words.listed.size, List<Int>())
  for _, family in families {
    for index in family { found[index].extend(family.filter(other => other != index)) }
  }

  found
}

pub fn index_of(word: Str) -> Int {
  words.listed.find(word) else panic("only listed words are on a ladder")
}

// The length of the shortest ladder from `start` to each word, or none if there's no ladder.
fn steps_from(start: Str) -> List<Int?> {
  var steps: List<Int?> = List.filled(words.listed.size, none)
  var waiting = Deque<(Int, Int)>()
  waiting.push_back((index_of(start), 0))
  while waiting.pop_front() is some((index, count)) {
    if steps[index] is not none { continue }
    steps[index] = count
    for next in links[index] { waiting.push_back((next, count + 1)) }
  }

  steps
}

// How many steps a word is from each end.
pub data Distances { from_fish: Size, from_bird: Size }

// How much of a bird a word's creature is, from 0 for all fish to 100 for all bird.
pub fn Distances.percent_bird(self) -> Int {
  claim 0 <= result <= 100
  claim if @from_fish == 0 { result == 0 } else if @from_bird == 0 { result == 100 }
  claim if @from_fish < @from_bird { result < 50 } else if @from_fish > 0 { result >= 50 }

  // It's the share of the way that lies behind the word, rounded down.
  spec way = @from_fish + @from_bird
  claim if way > 0 { result * way <= 100 * @from_fish < (result + 1) * way }

  if @from_fish == 0 { return 0 }
  Int(i128(@from_fish) * 100 / (@from_fish + @from_bird))
}

// Every word's distances from one puzzle's two ends.
pub type Scale { from_fish: List<Int?>, from_bird: List<Int?> }

pub fn Scale.new(fish: Str, bird: Str) -> Scale {
  Scale { from_fish: steps_from(fish), from_bird: steps_from(bird) }
}

// It's none for a word that no ladder joins to the ends, such as ECHO.
pub fn Scale.distances(self, word: Str) -> Distances? { @distances_at(index_of(word)) }

pub fn Scale.distances_at(self, index: Int) -> Distances? {
  Distances { from_fish: try @from_fish[index], from_bird: try @from_bird[index] }
}
