import random
import test_tabs { css, open_tab, role }
import ./helpers { all_bird, all_fish, enter, ground, half_bird, lay, quarter_bird, shown, tile }
import ./words

with test_tabs

test "the first floor shows its fixed words, and how many words fit beside them" {
  tab = open_tab("/")
  expect shown(tab)
    == "empty | 13 words fit | DUCK | 14 words fit | empty | 2 words fit | BASS | 1 word fits | BUSK"
  expect tab.texts(css(".tile.fixed .word")) == ["DUCK", "BASS", "BUSK"]
}

test "a screen reader is told each tile's row and column, and what it holds" {
  tab = open_tab("/")
  expect tab.attribute(role(:button, "Row 1, column 1: empty"), "id") == "tile-0-0"
  expect tab.attribute(role(:button, "Row 1, column 2: 13 words fit"), "id") == "tile-0-1"
  expect tab.attribute(role(:button, "Row 1, column 3, fixed: DUCK"), "id") == "tile-0-2"
}

test "a click selects a tile" {
  tab = open_tab("/")
  tab.click(tile(0, 1))
  expect tab.attribute(css(".tile[aria-current=true]"), "id") == "tile-0-1"
}

// From BASS and DUCK, which are the Doorstep's ends, every one of these would be different.
test "creatures are drawn and described from their own floor's two ends" {
  tab = open_tab("/")
  enter(tab, "pantry")
  expect ground(tab, "#tile-2-0") == all_fish and ground(tab, "#tile-0-3") == all_bird
  expect ground(tab, "#tile-0-1") == half_bird

  tab.click(tile(2, 1))
  tab.type("Word", "card")
  expect ground(tab, "[role=option]") == quarter_bird
  tab.click("Lay")
  tab.click(tile(2, 1))
  expect ground(tab, "#tile-2-1") == quarter_bird and ground(tab, ".portrait") == quarter_bird
  expect tab.texts(css(".whereabouts")) == ["1 step from CARP, and 3 from HAWK."]

  enter(tab, "great_hall")
  expect ground(tab, "#tile-5-0") == all_fish and ground(tab, "#tile-0-5") == all_bird
  tab.click(tile(0, 5))
  expect tab.texts(css(".whereabouts")) == ["All bird, and 7 steps from FISH."]

  tab.click("Floors")
  expect ground(tab, "#room-pantry .miniature > :nth-child(10)") == quarter_bird
  expect ground(tab, "#room-pantry .miniature > :nth-child(4)") == all_bird
}

test "a new floor in the courtyard is drawn from its own ends, and so is the one that Undo restores" {
  tab = open_tab("/")
  enter(tab, "courtyard")
  tab.click("Medium")
  expect not tab.is_visible("SHAD to TEAL")
  expect ground(tab, "#tile-4-0") == all_fish and ground(tab, "#tile-0-4") == all_bird
  tab.click("Undo")
  expect tab.is_visible("SHAD to TEAL")
  expect ground(tab, "#tile-3-0") == all_fish and ground(tab, "#tile-0-3") == all_bird
}

// The words beside a tile of the Pantry, which is four wide. `tiles` has "" where there's none.
pub fn words_beside(tiles: [Text], at: Int) -> List<Text> {
  [(at >= 4, at - 4), (at < 8, at + 4), (at % 4 > 0, at - 1), (at % 4 < 3, at + 1)].filter_map(
    side => if side.0 and tiles[side.1] != "" { some(tiles[side.1]) } else { none }
  )
}

// What a tile should show, by the rules and with none of the floor's code.
pub fn plain_mark(tiles: [Text], at: Int) -> Text {
  if tiles[at] != "" { return tiles[at] }
  beside = words_beside(tiles, at)
  if beside.is_empty() { return "empty" }
  fitting = words.listed.filter(word => beside.all(other => words.differences(word, other) == 1))
  if fitting.is_empty() { return "impossible" }
  match fitting.count(word => tiles.count(laid => laid == word) < 2) {
    0 => "used up"
    1 => "1 word fits"
    count => "{count} words fit"
  }
}

pub fn plain_choices(tiles: [Text], at: Int) -> List<Text> {
  beside = words_beside(tiles, at)
  words.listed.filter(word => {
    tiles.count(laid => laid == word) < 2
      and beside.all(other => words.differences(word, other) == 1)
  })
}

test "every tile's mark keeps up as words are laid and lifted, and comes back after a reload" {
  set_time_limit(120s)
  tab = open_tab("/")
  enter(tab, "pantry")
  start: List<Text> = tab.texts(css(".tile .word, .tile .bed"))
    .map(mark => if words.is_listed(mark) { mark } else { "" })
  var tiles = copy start, rng = random.new(3), marks = Set<Text>()
  for _ in 0..24 {
    at = rng.below(12)
    if start[at] != "" { continue }
    if tiles[at] == "" {
      tiles[at] = rng.choice(plain_choices(tiles, at)) else continue
      lay(tab, at / 4, at % 4, tiles[at])
    } else {
      tiles[at] = ""
      tab.click(tile(at / 4, at % 4))
      tab.click("Lift")
    }

    expected = List.filled_by(12, other => plain_mark(tiles, other))
    expect shown(tab) == expected.join(" | ")
    for mark in expected { _ = marks.add(mark) }
  }

  expect marks.has("impossible") and marks.has("1 word fits")
  before = shown(tab)
  tab.reload()
  expect shown(tab) == before
}
