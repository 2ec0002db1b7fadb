// A floor of tiles, and the rules for laying a word on one.
import ./words { are_one_apart, is_listed }

pub const max_uses = 2
pub const max_side = 6

pub type Side = Int where 2 <= it <= max_side
pub type Line = Int where 0 <= it < max_side

// Where a tile is. Row 0 is at the top, and column 0 is on the left.
pub data Spot { row: Line, column: Line }

pub data Shape { rows: Side, columns: Side }

pub fn Spot.steps_to(self, other: Spot) -> Int {
  (@row - other.row).abs() + (@column - other.column).abs()
}

// Tiles are neighbors when they share an edge. Those that only share a corner are not.
pub fn Spot.touches(self, other: Spot) -> Bool {
  spec is_beside =
    @row == other.row and (@column == other.column + 1 or @column + 1 == other.column)
  spec is_stacked = @column == other.column and (@row == other.row + 1 or @row + 1 == other.row)
  claim result == (is_beside or is_stacked)

  @steps_to(other) == 1
}

pub fn Shape.has(self, spot: Spot) -> Bool { spot.row < @rows and spot.column < @columns }

// The spot that's so far down and across from another, or none if that's off the floor.
pub fn Shape.step(self, from: Spot, down: Int, across: Int) -> Spot? {
  spot = Spot { row: try Line.of(from.row + down), column: try Line.of(from.column + across) }
  if @has(spot) { spot } else { none }
}

// Lists the spots in reading order.
pub fn Shape.spots(self) -> List<Spot> {
  claim every spot: Spot { result.has(spot) == @has(spot) }
  claim every later, spot in result { not result[..later].has(spot) }

  var spots = List<Spot>()
  for row in 0..@rows {
    for column in 0..@columns { spots.push(Spot { row, column }) }
  }

  spots
}

pub type Refusal = off_the_floor | unlisted | clashes(neighbor: Text) | used_up | fixed

// What an empty tile can still take. One that's `used_up` isn't impossible: some words do fit its
// neighbors, but each of them is already on the floor twice.
pub type Outlook = open(words: List<Text>) | used_up(words: List<Text>) | impossible

pub type Floor { pub readonly shape: Shape, pub readonly tiles: Map<Spot, Text> }
  claim every spot, word in @tiles { @shape.has(spot) and is_listed(word) }
  // Every pair of filled neighbors differs in exactly one position.
  claim every spot, word in @tiles {
    every other, neighbor in @tiles {
      if spot.touches(other) { are_one_apart(word, neighbor) }
    }
  }
  // No word appears more than twice.
  claim every word: Text { @tiles.values().count(laid => laid == word) <= 2 }

pub fn Floor.new(shape: Shape) -> Floor { Floor { shape, tiles: Map() } }

pub fn Floor.is_complete(self) -> Bool {
  claim result == every spot: Spot {
    if @shape.has(spot) { @tiles.has(spot) }
  }

  @shape.spots().all(spot => @tiles.has(spot))
}

// Whether another floor of the same shape has all of this one's words in the same places.
pub fn Floor.is_part_of(self, other: Floor) -> Bool {
  claim result
    == (@shape == other.shape and every spot: Spot {
      not @tiles.has(spot) or @tiles.get(spot) == other.tiles.get(spot)
    })

  @shape == other.shape and @tiles.all((spot, word) => other.tiles.get(spot) == word)
}

pub fn Floor.empty_spots(self) -> List<Spot> {
  claim every spot: Spot {
    result.has(spot) == (@shape.has(spot) and not @tiles.has(spot))
  }

  @shape.spots().filter(spot => not @tiles.has(spot))
}

// The words on the tiles that border a spot, in reading order.
pub fn Floor.neighbors(self, spot: Spot) -> List<Text> {
  claim every other, word in @tiles {
    if spot.touches(other) { result.has(word) }
  }

  claim every neighbor in result {
    any other, word in @tiles { spot.touches(other) and word == neighbor }
  }

  @shape.spots().filter(other => spot.touches(other)).filter_map(other => @tiles.get(other))
}

// Counts a word's tiles, apart from the one at `spot`, which is about to be replaced.
fn Floor.uses_elsewhere(self, spot: Spot, word: Str) -> Int {
  uses = @tiles.values().count(laid => laid == word)
  if @tiles.get(spot) == word { uses - 1 } else { uses }
}

pub spec fn Floor.fits(self, spot: Spot, word: Str) -> Bool {
  every other, neighbor in @tiles {
    if spot.touches(other) { are_one_apart(word, neighbor) }
  }
}

pub spec fn Floor.allows(self, spot: Spot, word: Str) -> Bool {
  is_spare = @tiles.get(spot) == word or @tiles.values().count(laid => laid == word) < 2
  @shape.has(spot) and is_listed(word) and @fits(spot, word) and is_spare
}

// Puts a word on a tile, in place of any that's there.
pub fn Floor.lay(edit self, spot: Spot, word: Str) {
  claim succeeds == old @allows(spot, word)
  claim if fails { identical(self, old self) } else { @tiles.get(spot) == word }
  claim every other: Spot { other == spot or @tiles.get(other) == old @tiles.get(other) }
  claim @shape == old @shape

  if not @shape.has(spot) { fail Refusal.off_the_floor }
  if not is_listed(word) { fail Refusal.unlisted }
  for neighbor in @neighbors(spot) {
    if not are_one_apart(word, neighbor) { fail Refusal.clashes(neighbor) }
  }

  if @uses_elsewhere(spot, word) >= max_uses { fail Refusal.used_up }
  @tiles[spot] = word
}

pub fn Floor.lift(edit self, spot: Spot) {
  claim not @tiles.has(spot) and @shape == old @shape
  claim every other: Spot { other == spot or @tiles.get(other) == old @tiles.get(other) }

  _ = @tiles.swap_remove(spot)
}

// A copy in which only the tiles at `kept` are left.
pub fn Floor.keeping(self, kept: [Spot]) -> Floor {
  claim result.shape == @shape
  claim every spot: Spot {
    result.tiles.get(spot) == if kept.has(spot) { @tiles.get(spot) } else { none }
  }

  var remaining = self
  for spot, _ in @tiles {
    invariant every other: Spot {
      remaining.tiles.get(other)
        == if kept.has(other) or _rest.has(other) { @tiles.get(other) } else { none }
    }

    if not kept.has(spot) { remaining.lift(spot) }
  }

  remaining
}

fn Floor.fitting_words(self, spot: Spot) -> List<Text> {
  claim every word: Text { result.has(word) == (is_listed(word) and @fits(spot, word)) }

  neighbors = @neighbors(spot)
  words.listed.filter(word => neighbors.all(neighbor => are_one_apart(word, neighbor)))
}

pub fn Floor.outlook(self, spot: Spot) -> Outlook {
  // A tile is marked impossible when no listed word fits its filled neighbors, and only then.
  claim (result is :impossible) == every word in words.listed { not @fits(spot, word) }

  // The words on offer are just those that would be accepted.
  claim if @shape.has(spot) {
    every word: Text {
      @allows(spot, word) == (result is :open(offered) and offered.has(word))
    }
  }

  // A tile that's open has a word to offer. One that's used up names all the words that fit.
  claim if result is :open(offered) { not offered.is_empty() }
  claim if result is :used_up(named) {
    every word: Text { named.has(word) == (is_listed(word) and @fits(spot, word)) }
  }

  fitting = @fitting_words(spot)
  if fitting.is_empty() { return :impossible }
  prove is_listed(fitting[0]) and @fits(spot, fitting[0])

  spare = fitting.filter(word => @uses_elsewhere(spot, word) < max_uses)
  if spare.is_empty() { :used_up(fitting) } else { :open(spare) }
}

// A single is an empty tile that says "1 word fits". This is its word, or none for any other tile.
pub fn Floor.single(self, spot: Spot) -> Text? {
  claim every word: Text {
    (result == word)
      == (not @tiles.has(spot)
        and not @neighbors(spot).is_empty()
        and @outlook(spot) == :open([word]))
  }

  // There was nothing to choose: the floor would accept that word, and no other.
  claim if @shape.has(spot) and result is some(only) {
    every word: Text { @allows(spot, word) == (word == only) }
  }

  if @tiles.has(spot) or @neighbors(spot).is_empty() { return none }
  :open([word]) = @outlook(spot) else return none
  word
}

pub fn Floor.has_singles(self) -> Bool {
  claim result == any spot: Spot { @shape.has(spot) and @single(spot) is not none }

  @shape.spots().any(spot => @single(spot) is not none)
}

// Reads rows such as "BASS PASS", in which "." is an empty tile. It's none unless they make a
// rectangle that keeps the rules.
pub fn Floor.read(rows: [Text]) -> Floor? {
  columns = (try rows.first()).words().list().size
  var floor = Floor(Shape { rows: try Side.of(rows.size), columns: try Side.of(columns) })
  for row, text in rows {
    row_words = text.words().list()
    if row_words.size != columns { return none }
    for column, word in row_words {
      if word != "." {
        floor.lay(Spot { row, column }, word) catch _ { return none }
      }
    }
  }

  floor
}

pub fn Floor.write(self) -> List<Text> {
  spots = @shape.spots()
  List.filled_by(@shape.rows, row => {
    spots.filter(spot => spot.row == row).map(spot => Text(@tiles.get(spot) else ".")).join(" ")
  })
}
