// A search for a way to fill the rest of a floor. It works on indexes in the word list, and only
// proposes words. They're then laid by the floor's own rules, so a slip here can't break those.
import random { Rng }
import ./fairness { without }
import ./floor { Floor, Shape, Spot, max_uses }
import ./ladder { Scale, has_every_link, index_of, links }
import ./puzzle { fish_spot }
import ./words

part proofs/solver

// A search stops at a `dead_end` once it has ruled out every way, or gives up when it has made as
// many guesses as it's allowed.
pub type Outcome = found(Floor) | dead_end | gave_up

// No finished floor has all of the position's tiles.
pub spec fn is_dead_end(position: Floor) -> Bool {
  every finished: Floor {
    not (finished.is_complete() and position.is_part_of(finished))
  }
}

pub fn solve(position: Floor, scale: Scale, seed: Int, max_guesses: Int) -> Outcome {
  claim if result is :found(finished) { finished.is_complete() and position.is_part_of(finished) }
  claim if result is :dead_end and has_every_link() { is_dead_end(position) }

  spots = position.shape.spots()
  var search = Search(position.shape, scale, seed, max_guesses)
  var options = spots.map(spot => first_options(position, spot))
  filled = List.filled_by(spots.size, tile => tile).filter(tile => options[tile].size == 1)

  // Any finished floor with these tiles is among the options, and nothing below strikes it out.
  prove every finished: Floor {
    if has_every_link() and finished.is_complete() and position.is_part_of(finished) {
      is_way(way_of(finished, spots), search.neighbors) and admits(options, way_of(finished, spots))
    }
  } by {
    floor_is_way(finished, spots, search.neighbors)
  }

  if not search.narrow(edit options, filled) { return :dead_end }
  chosen = search.fill(options)
    else return if search.guesses_left < 0 { :gave_up } else { :dead_end }

  var finished = Floor(position.shape)
  for tile, spot in spots {
    finished.lay(spot, words.listed[chosen[tile][0]]) catch _ { panic("the search broke a rule") }
  }

  if not finished.is_complete() or not position.is_part_of(finished) { panic("the search strayed") }
  :found(finished)
}

// For each tile in reading order, the words that it might still take.
type Options = List<List<Int>>

// A filled tile keeps its word, and an empty one starts with the whole list.
fn first_options(position: Floor, spot: Spot) -> List<Int> {
  claim every word in words.listed {
    if (position.tiles.get(spot) else word) == word { result.has(index_in_list(word)) }
  }

  match position.tiles.get(spot) {
    some(word) => [index_of(word)]
    none => List.filled_by(words.listed.size, index => index)
  }
}

type Search {
  neighbors: List<List<Int>>,  // For each tile, the tiles that it borders.
  ideals: List<Int>,           // For each tile, how much of a bird would look best there.
  percents: List<Int>,         // For each word, how much of a bird it is.
  rng: Rng,
  guesses_left: Int,
}

fn Search.new(shape: Shape, scale: Scale, seed: Int, max_guesses: Int) -> Search {
  claim borders(result.neighbors, shape.spots())

  spots = shape.spots()
  tiles = List.filled_by(spots.size, tile => tile)
  diagonal = shape.rows + shape.columns - 2
  Search {
    neighbors: spots.map(spot => tiles.filter(other => spot.touches(spots[other]))),
    ideals: spots.map(spot => spot.steps_to(fish_spot(shape)) * 100 / diagonal),
    percents: List.filled_by(
      words.listed.size,
      word => scale.distances_at(word)?.percent_bird() else 50,
    ),
    rng: random.new(seed),
    guesses_left: max_guesses,
  }
}

// Guesses at the open tile that has the fewest words, and goes on from each guess in turn.
fn Search.fill(edit self, options: Options) -> Options? {
  claim @neighbors == old @neighbors and @guesses_left <= old @guesses_left
  claim if result is none and @guesses_left >= 0 {
    every way: List<Int> { not (is_way(way, @neighbors) and admits(options, way)) }
  }

  open = List.filled_by(options.size, tile => tile).filter(tile => options[tile].size > 1)
  tile = open.min_by(tile => options[tile].size) else return options
  ranked = @best_first(options, tile)
  for at, word in ranked {
    // No way has any of the words that were tried.
    invariant @guesses_left < 0 or every way: List<Int> {
      if is_way(way, @neighbors) and admits(options, way) { not ranked[..at].has(way[tile]) }
    }

    @guesses_left -= 1
    if @guesses_left < 0 { return none }

    var guessed = options
    guessed[tile] = [word]
    if @narrow(edit guessed, [tile]) and @fill(guessed) is some(done) { return done }
  }

  none
}

// A floor looks best when its creatures change evenly and its words don't repeat.
fn Search.best_first(edit self, options: Options, tile: Int) -> List<Int> {
  claim every word in options[tile] { result.has(word) }
  claim @neighbors == old @neighbors and @guesses_left == old @guesses_left

  var ranked = List<(Int, Int)>()
  for at, word in options[tile] {
    invariant ranked.size == at and every done in 0..at { ranked[done].1 == options[tile][done] }

    misfit = (@percents[word] - @ideals[tile]).abs()
    ranked.push((misfit + 15 * times_settled(options, word) + @rng.below(20), word))
  }

  ranked.sorted().map(entry => entry.1)
}

// Strikes out the words that the tiles in `changed` now rule out, and whatever follows from that.
// Returns false if a tile is left with none.
fn Search.narrow(self, edit options: Options, changed: [Int]) -> Bool {
  claim every way: List<Int> {
    if is_way(way, @neighbors) and admits(old options, way) { result and admits(options, way) }
  }

  var waiting = Deque<Int>()
  for tile in changed { waiting.push_back(tile) }
  while waiting.pop_front() is some(tile) {
    invariant every way: List<Int> {
      if is_way(way, @neighbors) and admits(old options, way) { admits(options, way) }
    }

    narrowed =
      strike_unlinked(edit options, tile, @neighbors[tile]) + strike_used_up(edit options, tile)
    for other in narrowed {
      if options[other].is_empty() { return false }
      if not waiting.has(other) { waiting.push_back(other) }
    }
  }

  true
}

// A neighbor's word has to be one letter from some word of this tile. Returns those that lost any.
fn strike_unlinked(edit options: Options, tile: Int, neighbors: [Int]) -> List<Int> {
  claim every way: List<Int> {
    if are_linked(way, tile, neighbors) and admits(old options, way) { admits(options, way) }
  }

  is_linked = linked_to(options[tile])
  var narrowed = List<Int>()
  for other in neighbors {
    before = options[other].size
    options[other].retain(word => is_linked[word])
    if options[other].size < before { narrowed.push(other) }
  }

  narrowed
}

// For each word in the list, whether it's one letter from any of `sources`.
fn linked_to(sources: [Int]) -> List<Bool> {
  claim every word in sources { are_marked(links[word], result) }

  var is_linked = List.filled(words.listed.size, false)
  for word in sources {
    for step, next in links[word] {
      invariant are_marked(links[word][..step], is_linked)

      is_linked[next] = true
    }
  }

  is_linked
}

// Only the first two tiles that are down to this tile's word may have it. Returns those that lost
// it.
fn strike_used_up(edit options: Options, tile: Int) -> List<Int> {
  claim every way: List<Int> {
    if has_no_triple(way) and admits(old options, way) { admits(options, way) }
  }

  [word] = copy options[tile] else return []
  if times_settled(options, word) < max_uses { return [] }

  var narrowed = List<Int>(), uses = 0
  for other in 0..options.size {
    invariant options.size == old options.size and 0 <= uses <= max_uses
    invariant uses <= times_settled((old options)[..other], word)

    // A way that has the word here can't also have it on two other tiles.
    prove every way: List<Int> {
      if has_no_triple(way) and admits(old options, way) and way[other] == word {
        options[other] == [word] and uses < max_uses
      }
    } by {
      settled_are_used((old options)[..other], way[..other], word)
      settled_are_used((old options)[other + 1..], way[other + 1..], word)
    }

    if options[other] == [word] and uses < max_uses {
      uses += 1
    } else if options[other].find(word) is some(at) {
      _ = options[other].remove(at)
      narrowed.push(other)
    }
  }

  narrowed
}

fn times_settled(options: [List<Int>], word: Int) -> Int {
  options.count(left => left.size == 1 and left[0] == word)
}
