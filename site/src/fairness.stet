// Proofs that the rules never work against a player who's on the right track. None of this runs.
import ./floor { Floor, Spot }
import ./puzzle { Puzzle }

// Nobody is told to give up on a good position: as long as the tiles that are down are part of some
// completed arrangement, no tile is marked impossible.
pub proof fn no_false_alarm(position: Floor, finished: Floor, spot: Spot) {
  require finished.is_complete() and finished.shape.has(spot)
  require position.is_part_of(finished)
  claim position.outlook(spot) is not :impossible
}

// Nor is a good word ever refused. Such a position can be finished by laying the rest of that
// arrangement in any order.
pub proof fn rest_can_be_laid(position: Floor, finished: Floor, spot: Spot, word: Text) {
  require position.is_part_of(finished) and finished.tiles.get(spot) == word
  claim position.allows(spot, word)

  uses_no_more(without(position.tiles, spot), without(finished.tiles, spot), word)
}

// Fill singles never spoils a floor. Any way of finishing it is still open afterward, and if there
// is one, no single is left empty.
pub proof fn singles_spoil_nothing(puzzle: Puzzle, filled: Floor, finished: Floor) {
  require finished.is_complete() and puzzle.floor.is_part_of(finished)
  require after_singles(puzzle) is some(after) and identical(after, filled)
  claim filled.is_part_of(finished)
  claim every spot: Spot {
    if finished.shape.has(spot) and puzzle.floor.single(spot) is some(word) {
      filled.tiles.get(spot) == word
    }
  }

  // The finished floor's word is allowed on a single, so it's the single's word.
  prove every spot, word in finished.tiles { puzzle.floor.allows(spot, word) } by {
    rest_can_be_laid(puzzle.floor, finished, spot, word)
  }

  prove filled.is_part_of(finished)

  // It's still allowed afterward, so the press had no reason to skip it.
  prove every spot, word in finished.tiles { filled.allows(spot, word) } by {
    rest_can_be_laid(filled, finished, spot, word)
  }
}

// It's optional only so that a proof can suppose that the call returns.
pub fn after_singles(puzzle: Puzzle) -> Floor? {
  var filled = puzzle
  filled.fill_singles()
  filled.floor
}

// A word that an empty tile refuses is still refused once more tiles are down.
pub proof fn refusals_last(earlier: Floor, later: Floor) {
  require earlier.is_part_of(later)
  claim every spot: Spot {
    every word: Text {
      if not later.tiles.has(spot) and later.allows(spot, word) { earlier.allows(spot, word) }
    }
  }

  prove every word: Text {
    earlier.tiles.values().count(laid => laid == word)
      <= later.tiles.values().count(laid => laid == word)
  } by {
    uses_no_more(earlier.tiles, later.tiles, word)
  }
}

// By induction, taking the same tile from both floors each time.
proof fn uses_no_more(part: Map<Spot, Text>, whole: Map<Spot, Text>, word: Text) {
  require every spot, laid in part { whole.get(spot) == laid }
  claim part.values().count(laid => laid == word) <= whole.values().count(laid => laid == word)
  decreases part.size

  if part.keys().first() is some(spot) {
    uses_no_more(without(part, spot), without(whole, spot), word)
  }
}

pub spec fn without(tiles: Map<Spot, Text>, spot: Spot) -> Map<Spot, Text> {
  var rest = tiles
  _ = rest.swap_remove(spot)
  rest
}
