// Advice for someone who's stuck. It builds on the tiles that they've laid, whether or not those
// are the arrangement's.
import ./floor { Floor, Spot }
import ./ladder { Scale, has_every_link }
import ./puzzle { Puzzle }
import ./solver { is_dead_end, solve }

// These keep a hint to a fraction of a second on the largest floor.
const guesses_as_it_stands = 1500
const guesses_per_lift = 100

pub type Advice =
  | lay(spot: Spot, word: Text)
  // `is_hopeless` if the floor can't be finished as it stands, rather than that no way was found.
  // `is_enough` if lifting this one tile is known to mend it.
  | lift(spot: Spot, word: Text, is_hopeless: Bool, is_enough: Bool)

pub fn Advice.spot(self) -> Spot {
  match self {
    :lay(spot, _) | :lift(spot, _, _, _) => spot
  }
}

// `goal` is the finished floor that the advice leads toward. Passing it back for the next hint
// stops that one from contradicting this.
pub data Hint { advice: Advice, goal: Floor }

// Gives a word for `wanted`, which is an empty tile, if the floor can still be finished. Only a
// test passes `max_guesses`, since a real floor very seldom makes the search give up.
pub fn hint(
  puzzle: Puzzle,
  scale: Scale,
  wanted: Spot,
  last_goal: Floor,
  max_guesses: Int = guesses_as_it_stands,
) -> Hint {
  require puzzle.floor.shape.has(wanted) and not puzzle.floor.tiles.has(wanted)

  // A word that's suggested belongs to a finished floor, which has every tile that's down so far.
  claim if result.advice is :lay(spot, word) {
    spot == wanted and result.goal.tiles.get(spot) == word and can_reach(puzzle.floor, result.goal)
  }

  // Nobody is told to lift a fixed tile, an empty one, or one that the arrangement has too.
  claim if result.advice is :lift(spot, word, _, _) {
    not puzzle.fixed.has(spot)
      and puzzle.floor.tiles.get(spot) == word
      and puzzle.answer.tiles.get(spot) != word
  }

  // Nobody is told that a floor can't be finished while any finished floor has all of its tiles.
  claim if result.advice is :lift(_, _, true, _) and has_every_link() { is_dead_end(puzzle.floor) }

  // When one lift is said to be enough, a finished floor has every other tile that's down.
  claim if result.advice is :lift(spot, _, _, true) {
    can_reach_without(puzzle.floor, spot, result.goal)
  }

  // Someone who keeps to the last hint's goal is given a word of it, and is never told to lift.
  claim if can_reach(puzzle.floor, last_goal) {
    result.advice is :lay(_, _) and result.goal == last_goal
  }

  if can_reach(puzzle.floor, last_goal) { return word_from(last_goal, wanted) }
  if can_reach(puzzle.floor, puzzle.answer) { return word_from(puzzle.answer, wanted) }
  match solve(puzzle.floor, scale, 0, max_guesses) {
    :found(goal) => word_from(goal, wanted)
    :dead_end => tile_to_lift(puzzle, scale, true)
    :gave_up => tile_to_lift(puzzle, scale, false)
  }
}

fn can_reach(position: Floor, goal: Floor) -> Bool {
  // The goal has a word on every tile, and wherever the position has one, it's the same.
  claim result
    == (position.shape == goal.shape and every spot: Spot {
      if position.shape.has(spot) {
        goal.tiles.get(spot) is some(word) and (position.tiles.get(spot) else word) == word
      }
    })

  goal.is_complete() and position.is_part_of(goal)
}

spec fn can_reach_without(position: Floor, lifted: Spot, goal: Floor) -> Bool {
  goal.is_complete()
    and goal.shape == position.shape
    and every spot, word in position.tiles { spot == lifted or goal.tiles.get(spot) == word }
}

fn word_from(goal: Floor, spot: Spot) -> Hint {
  Hint { advice: :lay(spot, goal.tiles.get(spot) else panic("the goal is complete")), goal }
}

// Lifting every tile that strays from the arrangement always works, so one of them is to blame.
fn tile_to_lift(puzzle: Puzzle, scale: Scale, is_hopeless: Bool) -> Hint {
  claim result.advice is :lift(spot, word, is_said_hopeless, _)
    and is_said_hopeless == is_hopeless
    and puzzle.floor.tiles.get(spot) == word
    and puzzle.answer.tiles.get(spot) != word
  claim if result.advice is :lift(spot, _, _, true) {
    can_reach_without(puzzle.floor, spot, result.goal)
  }

  strays = puzzle.laid_spots()
    .filter(spot => puzzle.floor.tiles.get(spot) != puzzle.answer.tiles.get(spot))
  for spot in strays {
    if way_without(puzzle, scale, spot) is some(goal) {
      return Hint { advice: :lift(spot, word_at(puzzle, spot), is_hopeless, true), goal }
    }
  }

  spot = first_in_the_way(puzzle.floor, scale, strays)
  Hint { advice: :lift(spot, word_at(puzzle, spot), is_hopeless, false), goal: puzzle.answer }
}

// Most strays do no harm. So they're tried in order, each with those before it, until one leaves no
// way to finish. The last needs no search, since that's the floor as it stands.
fn first_in_the_way(floor: Floor, scale: Scale, strays: [Spot]) -> Spot {
  claim strays.has(result)

  for count in 1..strays.size {
    var position = floor
    for later in strays[count..] { position.lift(later) }
    if solve(position, scale, 0, guesses_per_lift) is :dead_end { return strays[count - 1] }
  }

  strays[strays.size - 1]
}

fn way_without(puzzle: Puzzle, scale: Scale, spot: Spot) -> Floor? {
  claim if result is some(goal) { can_reach_without(puzzle.floor, spot, goal) }

  var position = puzzle.floor
  position.lift(spot)
  if position.is_part_of(puzzle.answer) { return puzzle.answer }
  :found(goal) = solve(position, scale, 0, guesses_per_lift) else return none
  goal
}

fn word_at(puzzle: Puzzle, spot: Spot) -> Text {
  puzzle.floor.tiles.get(spot) else panic("a stray tile has a word")
}
