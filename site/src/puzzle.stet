// A puzzle is a floor that was cut from a completed arrangement, and is being filled again.
import ./fairness
import ./floor { Floor, Refusal, Shape, Spot }
import ./words

// The fish is in the bottom left corner, and the bird is in the top right.
pub fn fish_spot(shape: Shape) -> Spot { Spot { row: shape.rows - 1, column: 0 } }
pub fn bird_spot(shape: Shape) -> Spot { Spot { row: 0, column: shape.columns - 1 } }

fn runs_from_fish_to_bird(arrangement: Floor) -> Bool {
  spec has_fish = any spot, word in arrangement.tiles {
    spot.row + 1 == arrangement.shape.rows and spot.column == 0 and words.fishes.has(word)
  }

  spec has_bird = any spot, word in arrangement.tiles {
    spot.row == 0 and spot.column + 1 == arrangement.shape.columns and words.birds.has(word)
  }

  claim result == (has_fish and has_bird)

  fish = arrangement.tiles.get(fish_spot(arrangement.shape)) else return false
  bird = arrangement.tiles.get(bird_spot(arrangement.shape)) else return false
  words.fishes.has(fish) and words.birds.has(bird)
}

pub type Puzzle {
  pub readonly answer: Floor,
  pub readonly fixed: List<Spot>,
  pub readonly floor: Floor,
}
  // Being a Floor, the arrangement keeps every rule, so the puzzle has at least that solution.
  claim @answer.is_complete() and @floor.shape == @answer.shape
  claim runs_from_fish_to_bird(@answer)
  claim @fixed.has(fish_spot(@answer.shape)) and @fixed.has(bird_spot(@answer.shape))
  // The fixed tiles always hold the arrangement's words.
  claim every spot in @fixed { @floor.tiles.get(spot) == @answer.tiles.get(spot) }

// Lifts every tile of an arrangement but the two ends and those in `kept`.
pub fn Puzzle.cut(arrangement: Floor, kept: [Spot]) -> Puzzle? {
  claim (result is not none) == (arrangement.is_complete() and runs_from_fish_to_bird(arrangement))
  claim if result is some(puzzle) { identical(puzzle.answer, arrangement) and puzzle.is_fresh() }

  // It fixes the tiles in `kept` and the two ends, and no others.
  claim if result is some(puzzle) {
    every spot: Spot {
      puzzle.fixed.has(spot)
        == (kept.has(spot)
          or spot == fish_spot(arrangement.shape)
          or spot == bird_spot(arrangement.shape))
    }
  }

  if not arrangement.is_complete() or not runs_from_fish_to_bird(arrangement) { return none }
  var fixed: List<Spot> = [fish_spot(arrangement.shape), bird_spot(arrangement.shape)]
  fixed.extend(kept)
  Puzzle { answer: arrangement, floor: arrangement.keeping(fixed), fixed }
}

pub spec fn Puzzle.is_fresh(self) -> Bool {
  every spot, _ in @floor.tiles { @fixed.has(spot) }
}

pub fn Puzzle.fish(self) -> Text {
  claim words.fishes.has(result) and @floor.tiles.get(fish_spot(@floor.shape)) == result

  @answer_at(fish_spot(@answer.shape))
}

pub fn Puzzle.bird(self) -> Text {
  claim words.birds.has(result) and @floor.tiles.get(bird_spot(@floor.shape)) == result

  @answer_at(bird_spot(@answer.shape))
}

fn Puzzle.answer_at(self, spot: Spot) -> Text {
  @answer.tiles.get(spot) else panic("the arrangement is complete")
}

// The tiles that the player has filled, in reading order.
pub fn Puzzle.laid_spots(self) -> List<Spot> {
  claim every spot: Spot {
    result.has(spot) == (@floor.tiles.has(spot) and not @fixed.has(spot))
  }

  @floor.shape.spots().filter(spot => @floor.tiles.has(spot) and not @fixed.has(spot))
}

// How many tiles the player has filled, out of all that aren't fixed.
pub data Tally { laid: Int, total: Int }

pub fn Puzzle.tally(self) -> Tally {
  laid = @laid_spots().size
  Tally { laid, total: laid + @floor.empty_spots().size }
}

// The empty tile to work on after the one at `last`. A tile that can take no word comes first,
// since it has to be mended. Otherwise it's the nearest, and then the one with the fewest words.
pub fn Puzzle.next_spot(self, last: Spot) -> Spot? {
  @floor.empty_spots().min_by(spot => match @floor.outlook(spot) {
    :open(offered) => (1, spot.steps_to(last), offered.size)
    else => (0, spot.steps_to(last), 0)
  })
}

pub fn Puzzle.first_spot(self) -> Spot {
  fish = fish_spot(@floor.shape)
  @next_spot(fish) else fish
}

pub fn Puzzle.lay(edit self, spot: Spot, word: Str) {
  claim succeeds == (not @fixed.has(spot) and old @floor.allows(spot, word))
  claim if fails { identical(self, old self) } else { @floor.tiles.get(spot) == word }
  claim every other: Spot {
    other == spot or @floor.tiles.get(other) == old @floor.tiles.get(other)
  }

  claim identical(self, Puzzle { ..old self, floor: @floor })

  if @fixed.has(spot) { fail Refusal.fixed }
  @floor.lay(spot, word)
}

// Lays the singles that the floor has now, in reading order. Two of them may clash, or need a
// word's last use, and then the later one stays empty.
pub fn Puzzle.fill_singles(edit self) {
  // A tile is unchanged, unless it was a single and now has that word.
  claim every spot: Spot {
    @floor.tiles.get(spot) == old @floor.tiles.get(spot)
      or ((old @floor).single(spot) is some(word) and @floor.tiles.get(spot) == word)
  }

  // A single is only left empty if the rules no longer allow its word.
  claim every spot: Spot {
    if (old @floor).single(spot) is some(word) and not @floor.tiles.has(spot) {
      not @floor.allows(spot, word)
    }
  }

  claim identical(self, Puzzle { ..old self, floor: @floor })

  before = copy @floor
  spots = before.shape.spots()
  for at, spot in spots {
    invariant every done in spots[..at] {
      if before.single(done) is some(only) and not @floor.tiles.has(done) {
        not @floor.allows(done, only)
      }
    }

    word = before.single(spot) else continue
    spec earlier = @floor
    @lay(spot, word) catch _ { continue }
    proof fairness.refusals_last(earlier, @floor)
  }
}

pub fn Puzzle.lift(edit self, spot: Spot) {
  claim @fixed.has(spot) or not @floor.tiles.has(spot)
  claim every other: Spot {
    other == spot or @floor.tiles.get(other) == old @floor.tiles.get(other)
  }

  claim identical(self, Puzzle { ..old self, floor: @floor })

  if not @fixed.has(spot) { @floor.lift(spot) }
}

pub fn Puzzle.start_over(edit self) {
  claim @is_fresh() and identical(self, Puzzle { ..old self, floor: @floor })

  @floor = @answer.keeping(@fixed)
}

// Lays the words of a position that was saved, unless it belongs to some other puzzle.
pub fn Puzzle.resume(edit self, position: Floor) {
  spec belongs = position.shape == old @floor.shape
    and every spot in old @fixed { position.tiles.get(spot) == old @floor.tiles.get(spot) }
  claim identical(@floor, if belongs { position } else { old @floor })
  claim identical(self, Puzzle { ..old self, floor: @floor })

  if position.shape != @answer.shape { return }
  if @fixed.all(spot => position.tiles.get(spot) == @answer.tiles.get(spot)) { @floor = position }
}

// Reads a plan, which is an arrangement with its fixed tiles in capitals, as in "BASS bask BUSK".
pub fn Puzzle.read(plan: [Text]) -> Puzzle? {
  arrangement = try Floor.read(plan.map(row => row.upper_ascii()))
  kept = arrangement.shape.spots().filter(spot => {
    word = plan[spot.row].words().list()[spot.column]
    word == word.upper_ascii()
  })

  Puzzle.cut(arrangement, kept)
}

pub fn Puzzle.plan(self) -> List<Text> {
  @answer.shape.spots().chunks(@answer.shape.columns).map(row => {
    row
      .map(spot => if @fixed.has(spot) { @answer_at(spot) } else { @answer_at(spot).lower_ascii() })
      .join(" ")
  })
}

// Whether two puzzles have the same plan and the same words down. `==` is too strict for one that
// has been saved and read back, since that lists its fixed tiles in another order.
pub fn Puzzle.is_same_as(self, other: Puzzle) -> Bool {
  @plan() == other.plan() and @floor == other.floor
}
