import ./floor { floor_of }
import ./rooms { Room }

fn solved(rows: List<Text>, max_guesses: Int = 100_000) -> Outcome {
  solve(floor_of(rows), Scale("BASS", "DUCK"), 1, max_guesses)
}

test "every room is solved from its fixed tiles alone" {
  for room in Room.all {
    start = room.puzzle()
    expect solve(start.floor, Scale(start.fish(), start.bird()), 1, 500) is :found(_)
  }
}

test "a floor can be a dead end though no tile is impossible yet" {
  expect solved([". . FOWL", ". . .", "FISH . ."]) == :dead_end
}

test "a floor that needs a word three times is a dead end" {
  expect solved(["FISH . FAST", ". . ."]) is :found(_)
  expect solved(["FISH . FAST", ". . .", ". . .", "FIST . FIST"]) == :dead_end
}

test "running out of guesses isn't taken for a dead end" {
  expect solved([". . DUCK", ". . .", "BASS . ."], max_guesses: 0) == :gave_up
}

// The plain way is to try every word that a tile accepts, in reading order.
fn can_be_finished(position: Floor) -> Bool {
  spot = position.empty_spots().first_where(spot => not position.neighbors(spot).is_empty())
    else return true
  :open(offered) = position.outlook(spot) else return false
  offered.any(word => {
    var next = position
    next.lay(spot, word) catch _ { panic("it was on offer") }
    can_be_finished(next)
  })
}

test "the search agrees with trying every word" {
  set_time_limit(120s)
  var rng = random.new(7), finishable = 0, hopeless = 0
  for _ in 0..60 {
    var position = Room.pantry.puzzle().floor
    for _ in 0..2 + rng.below(4) {
      spot = rng.choice(position.empty_spots()) else panic("there are eight")
      :open(offered) = position.outlook(spot) else continue
      position.lay(spot, offered[rng.below(offered.size)])
    }

    outcome = solve(position, Scale("CARP", "HAWK"), 1, 100_000)
    if can_be_finished(position) {
      expect outcome is :found(_)
      finishable += 1
    } else {
      expect outcome == :dead_end
      hopeless += 1
    }
  }

  expect finishable > 0 and hopeless > 0
}

// The order in which the search tries some words on one tile of an otherwise empty 3 by 3 floor.
fn guesses(tile: Int, candidates: List<Text>, seed: Int, elsewhere: Str = "ECHO") -> List<Text> {
  var search = Search(Shape { rows: 3, columns: 3 }, Scale("BASS", "DUCK"), seed, 0)
  var options: Options = List.filled(9, [index_of("ECHO")])
  options[(tile + 1) % 9] = [index_of(elsewhere)]
  options[tile] = candidates.map(word => index_of(word))
  search.best_first(options, tile).map(index => words.listed[index])
}

// These words are 0, 25, 50, 75 and 100 percent bird, which is further apart than chance can
// bridge.
test "the search first tries the creature that suits a tile's place between the corners" (
  seed: Int,
) {
  ladder: List<Text> = ["BASS", "BASK", "BUSK", "DUSK", "DUCK"]
  expect guesses(6, ladder, seed) == ladder and guesses(2, ladder, seed) == ladder.reversed()
  expect List.filled_by(9, tile => guesses(tile, ladder, seed)[0]).join(" ")
    == "BUSK DUSK DUCK BASK BUSK DUSK BASS BASK BUSK"
}

// BACK and BUSK are both half bird, so chance alone would put each first about 50 times.
test "the search seldom tries a word that's already down before an equally good one" {
  seeds = List.filled_by(100, seed => seed)
  expect seeds.count(seed => guesses(4, ["BACK", "BUSK"], seed, elsewhere: "BACK")[0] == "BACK")
    < 15
}
