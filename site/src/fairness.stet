// Proofs that the rules never work against a player who's on the right track. None of this runs.
import ./floor { Floor, Spot }

// Nobody is told to give up on a good position: as long as the tiles that are down are part of some
// completed arrangement, no tile is marked impossible.
pub proof fn no_false_alarm(position: Floor, finished: Floor, spot: Spot) {
  require finished.is_complete() and finished.shape.has(spot)
  require position.is_part_of(finished)
  claim position.outlook(spot) is not :impossible
}

// Nor is a good word ever refused. Such a position can be finished by laying the rest of that
// arrangement in any order.
pub proof fn rest_can_be_laid(position: Floor, finished: Floor, spot: Spot, word: Text) {
  require position.is_part_of(finished) and finished.tiles.get(spot) == word
  claim position.allows(spot, word)

  uses_no_more(without(position.tiles, spot), without(finished.tiles, spot), word)
}

// By induction, taking the same tile from both floors each time.
proof fn uses_no_more(part: Map<Spot, Text>, whole: Map<Spot, Text>, word: Text) {
  require every spot, laid in part { whole.get(spot) == laid }
  claim part.values().count(laid => laid == word) <= whole.values().count(laid => laid == word)
  decreases part.size

  if part.keys().first() is some(spot) {
    uses_no_more(without(part, spot), without(whole, spot), word)
  }
}

pub spec fn without(tiles: Map<Spot, Text>, spot: Spot) -> Map<Spot, Text> {
  var rest = tiles
  _ = rest.swap_remove(spot)
  rest
}
