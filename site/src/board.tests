import test_tabs { BrowserTab, css, open_tab }
import ./helpers { enter, shown, tile }

with test_tabs

// The color behind a creature says how much of a bird it is.
const all_fish = "#143a66ff"
const quarter_bird = "#1d6590ff"
const half_bird = "#58b0b0ff"
const all_bird = "#fde7b5ff"

fn ground(tab: BrowserTab, picture: Str) -> Text? {
  tab.attribute(css("{picture} .ground"), "fill")
}

test "the first floor shows its fixed words, and how many words fit beside them" {
  tab = open_tab("/")
  expect shown(tab)
    == "empty | 13 words fit | DUCK | 14 words fit | empty | 2 words fit | BASS | 1 word fits | BUSK"
  expect tab.texts(css(".tile.fixed .word")) == ["DUCK", "BASS", "BUSK"]
}

test "a click selects a tile" {
  tab = open_tab("/")
  tab.click(tile(0, 1))
  expect tab.attribute(css(".tile[aria-current=true]"), "id") == "tile-0-1"
}

// From BASS and DUCK, which are the Doorstep's ends, every one of these would be different.
test "creatures are drawn and described from their own floor's two ends" {
  tab = open_tab("/")
  enter(tab, "pantry")
  expect ground(tab, "#tile-2-0") == all_fish and ground(tab, "#tile-0-3") == all_bird
  expect ground(tab, "#tile-0-1") == half_bird

  tab.click(tile(2, 1))
  tab.type("Word", "card")
  expect ground(tab, "[role=option]") == quarter_bird
  tab.click("Lay")
  tab.click(tile(2, 1))
  expect ground(tab, "#tile-2-1") == quarter_bird and ground(tab, ".portrait") == quarter_bird
  expect tab.texts(css(".whereabouts")) == ["1 step from CARP, and 3 from HAWK."]

  enter(tab, "great_hall")
  expect ground(tab, "#tile-5-0") == all_fish and ground(tab, "#tile-0-5") == all_bird
  tab.click(tile(0, 5))
  expect tab.texts(css(".whereabouts")) == ["All bird, and 7 steps from FISH."]

  tab.click("Floors")
  expect ground(tab, "#room-pantry .miniature > :nth-child(10)") == quarter_bird
  expect ground(tab, "#room-pantry .miniature > :nth-child(4)") == all_bird
}

test "a new floor in the courtyard is drawn from its own ends, and so is the one that Undo restores" {
  tab = open_tab("/")
  enter(tab, "courtyard")
  tab.click("Medium")
  expect not tab.is_visible("SHAD to TEAL")
  expect ground(tab, "#tile-4-0") == all_fish and ground(tab, "#tile-0-4") == all_bird
  tab.click("Undo")
  expect tab.is_visible("SHAD to TEAL")
  expect ground(tab, "#tile-3-0") == all_fish and ground(tab, "#tile-0-3") == all_bird
}
