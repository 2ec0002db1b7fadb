// Makes new puzzles, by finding a completed arrangement and then lifting most of it.
import random { Rng }
import ./floor { Floor, Shape, Side, Spot }
import ./ladder { Scale }
import ./puzzle { Puzzle, bird_spot, fish_spot }
import ./solver { solve }
import ./words

// `extra_fixed` counts the fixed tiles besides the fish and the bird.
pub table Extent | title: Str | side: Side | extra_fixed: Int {
  small          | "Small"    | 4          | 3
  medium         | "Medium"   | 5          | 5
  large          | "Large"    | 6          | 8
}

// If the ends were any closer, most creatures would be halfway between them.
const min_steps_apart = 4

// Many pairs of ends work, so it's quicker to try another than to search long.
const max_guesses = 120

pub fn new_puzzle(extent: Extent, seed: Int) -> Puzzle {
  claim result.is_fresh()
    and result.floor.shape == Shape { rows: extent.side, columns: extent.side }
  claim has_distant_ends(result.answer)

  var rng = random.new(seed)
  shape = Shape { rows: extent.side, columns: extent.side }
  loop {
    arrangement = try_arrangement(shape, edit rng) else continue
    kept = spread_out(shape, extent.extra_fixed, edit rng)
    return Puzzle.cut(arrangement, kept) else panic("it runs from a fish to a bird")
  }
}

// From four steps apart, no creature differs from its neighbor by more than a quarter of the way.
spec fn has_distant_ends(arrangement: Floor) -> Bool {
  fish = arrangement.tiles.get(fish_spot(arrangement.shape)) else return false
  bird = arrangement.tiles.get(bird_spot(arrangement.shape)) else return false
  Scale(fish, bird).distances(bird) is some(distances) and distances.from_fish >= 4
}

fn try_arrangement(shape: Shape, edit rng: Rng) -> Floor? {
  claim if result is some(arrangement) {
    arrangement.shape == shape and has_distant_ends(arrangement)
  }

  (fish, bird) = (try rng.choice(words.fishes), try rng.choice(words.birds))
  scale = Scale(fish, bird)
  if (try scale.distances(bird)).from_fish < min_steps_apart { return none }

  var ends = Floor(shape)
  for (spot, word) in [(fish_spot(shape), fish), (bird_spot(shape), bird)] {
    ends.lay(spot, word) catch _ { panic("opposite corners don't touch") }
  }

  :found(arrangement) = solve(ends, scale, rng.below(1_000_000), max_guesses) else return none
  arrangement
}

// Picks spots that keep their distance from the ends and from each other, so that every part of the
// floor has something to go by. Three steps is far enough, which leaves room for chance.
fn spread_out(shape: Shape, count: Int, edit rng: Rng) -> List<Spot> {
  var spots = shape.spots(), picked: List<Spot> = [fish_spot(shape), bird_spot(shape)]
  rng.shuffle(edit spots)
  for _ in 0..count {
    next = spots.max_by(spot => min(picked.map(other => spot.steps_to(other)).min() else 0, 3))
    picked.push(next else panic("a floor has spots"))
  }

  picked[2..]
}
