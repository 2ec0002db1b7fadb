import random
import ./floor { at }
import ./puzzle { doorstep }
import ./rooms { Room }

fn advice_for(puzzle: Puzzle, wanted: Spot) -> Advice {
  hint(puzzle, Scale(puzzle.fish(), puzzle.bird()), wanted, puzzle.answer).advice
}

test "a hint builds on a word that isn't the arrangement's" {
  var puzzle = doorstep()
  expect advice_for(puzzle, at(0, 0)) == :lay(at(0, 0), "BACK")
  puzzle.lay(at(0, 1), "BUCK")
  puzzle.lay(at(1, 2), "BUCK")
  puzzle.lay(at(0, 0), "BACK")
  expect advice_for(puzzle, at(1, 0)) == :lay(at(1, 0), "BASK")
}

test "a hint says whether one lift is enough" {
  var puzzle = doorstep()
  puzzle.lay(at(0, 0), "WREN")
  expect advice_for(puzzle, at(1, 1)) == :lift(at(0, 0), "WREN", true, true)
  puzzle.lay(at(1, 1), "ECHO")
  expect advice_for(puzzle, at(0, 1)) == :lift(at(0, 0), "WREN", true, false)
}

// With no guesses allowed, the search gives up on this floor, which can in fact be finished.
test "a search that gives up doesn't call the floor hopeless" {
  var puzzle = Room.pantry.puzzle()
  puzzle.lay(at(0, 0), "YARD")
  expect advice_for(puzzle, at(1, 0)) == :lay(at(1, 0), "CARD")
  hurried = hint(puzzle, Scale("CARP", "HAWK"), at(1, 0), puzzle.answer, max_guesses: 0)
  expect hurried.advice == :lift(at(0, 0), "YARD", false, true)
}

test "the tile to lift is the one that's in the way, and not just the first that strays" {
  var puzzle = Room.pantry.puzzle()
  puzzle.lay(at(0, 0), "YARD")
  puzzle.lay(at(2, 3), "WREN")
  expect advice_for(puzzle, at(1, 0)) == :lift(at(2, 3), "WREN", true, true)
}

// CAMP and WREN would each spoil the floor alone, and YARD does no harm.
test "with two mistakes down, the tile to lift is one of them" {
  var puzzle = Room.pantry.puzzle()
  puzzle.lay(at(0, 0), "YARD")
  puzzle.lay(at(2, 1), "CAMP")
  puzzle.lay(at(2, 3), "WREN")
  expect advice_for(puzzle, at(1, 0)) == :lift(at(2, 1), "CAMP", true, false)
}

// Half of some way to finish a room, which needn't be its arrangement, and up to three words more.
fn with_mistakes(room: Room, seed: Int) -> Puzzle {
  var puzzle = room.puzzle(), rng = random.new(seed), spots = puzzle.floor.empty_spots()
  :found(way) = solve(puzzle.floor, Scale(puzzle.fish(), puzzle.bird()), seed, 100_000)
    else panic("every room can be finished")
  rng.shuffle(edit spots)
  half = spots.size / 2
  puzzle.resume(way.keeping(puzzle.fixed + spots[..half]))
  for spot in spots[half..half + 3] {
    :open(offered) = puzzle.floor.outlook(spot) else continue
    puzzle.lay(spot, offered[rng.below(offered.size)]) catch _ { panic("it was on offer") }
  }

  puzzle
}

// Whether some choice of the player's other tiles can be finished without this one, and not with
// it.
fn is_in_the_way(puzzle: Puzzle, spot: Spot) -> Bool {
  scale = Scale(puzzle.fish(), puzzle.bird())
  var choices: List<List<Spot>> = [puzzle.fixed]
  for other in puzzle.laid_spots() {
    if other != spot { choices.append(choices.map(kept => kept + [other])) }
  }

  choices.any(kept => {
    solve(puzzle.floor.keeping(kept), scale, 0, 100_000) is :found(_)
      and solve(puzzle.floor.keeping(kept + [spot]), scale, 0, 100_000) is :dead_end
  })
}

test "a hint only says to lift a tile that's in the way" {
  set_time_limit(120s)
  room = each(Room.pantry, Room.porch, Room.scullery, Room.kitchen)
  var first_lifts = 0
  for seed in 0..20 {
    var puzzle = with_mistakes(room, seed)
    while advice_for(puzzle, puzzle.floor.empty_spots()[0]) is :lift(spot, _, _, is_enough) {
      expect is_in_the_way(puzzle, spot)
      puzzle.lift(spot)
      if not is_enough { first_lifts += 1 }
    }
  }

  expect first_lifts > 0
}

test "following the hints finishes any floor, whatever was laid before" {
  set_time_limit(120s)
  var puzzle = each(Room.all).puzzle(), rng = random.new(each(1, 2, 3))
  for _ in 0..1 + rng.below(12) {
    spot = rng.choice(puzzle.floor.empty_spots()) else break
    :open(offered) = puzzle.floor.outlook(spot) else continue
    puzzle.lay(spot, offered[rng.below(offered.size)])
  }

  scale = Scale(puzzle.fish(), puzzle.bird())
  var goal = puzzle.answer, is_promised = false
  while puzzle.floor.empty_spots().first() is some(wanted) {
    next = hint(puzzle, scale, wanted, goal)
    goal = next.goal
    match next.advice {
      :lay(spot, word) => {
        puzzle.lay(spot, word)
        is_promised = true
      }
      :lift(spot, _, _, is_enough) => {
        expect not is_promised
        puzzle.lift(spot)
        is_promised = is_enough
      }
    }
  }
}
