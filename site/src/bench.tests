import test_tabs { css, open_tab, wait }
import ./helpers {
  enter, ground, half_bird, hint_at, hold, lay, mark, offered, quarter_bird, selected, shown, tile,
}

with test_tabs

test "a word that's refused is explained, and nothing is laid" {
  (typed, reason) = each(
    ("bas", "Every word has four letters."),
    ("basx", "BASX isn't in the word list."),
    ("bass", "BASS is right next door. Change one letter of it."),
    ("base", "BASE differs from BUSK in 2 places, not one."),
  )

  tab = open_tab("/")
  before = shown(tab)
  lay(tab, 2, 1, typed)
  expect tab.texts(css(".complaint")) == [reason]
  expect shown(tab) == before
  tab.click(tile(0, 0))
  expect not tab.is_visible(reason) and tab.value("Word") == ""
}

test "a third use is refused, and a tile that needs one is used up and not impossible" {
  set_time_limit(120s)
  tab = open_tab("/")
  lay(tab, 1, 0, "bask")
  lay(tab, 0, 1, "dusk")
  lay(tab, 1, 1, "busk")
  expect tab.texts(css("#tile-0-0 .bed")) == ["used up"]
  lay(tab, 0, 0, "busk")
  expect tab.texts(css(".complaint")) == ["BUSK is already on the floor twice."]
  expect tab.texts(css(".clue")) == ["Only BUSK would fit, but no word may be laid a third time."]
}

test "an impossible tile is selected, says why, and offers to lift its neighbor" {
  tab = open_tab("/")
  lay(tab, 2, 1, "bask")
  lay(tab, 0, 0, "pass")
  expect tab.texts(css("#tile-0-1 .bed")) == ["impossible"]
  expect selected(tab) == "tile-0-1"
  expect tab.texts(css(".clue")) == ["No listed word is one letter from PASS and DUCK."]
  expect tab.texts(css(".bench .row button")) == ["Lift PASS"]
  tab.click("Lift PASS")
  expect tab.texts(css("#tile-0-1 .bed")) == ["13 words fit"]
}

test "a laid word tells its distances, and can be replaced or lifted" {
  tab = open_tab("/")
  lay(tab, 0, 1, "luck")
  tab.click(tile(0, 1))
  expect tab.texts(css(".whereabouts")) == ["4 steps from BASS, and 1 from DUCK."]
  expect not offered(tab).has("LUCK") and offered(tab).size == 12
  lay(tab, 0, 1, "buck")
  tab.click(tile(0, 1))
  expect tab.texts(css(".whereabouts")) == ["3 steps from BASS, and 1 from DUCK."]
  expect tab.is_visible("Lift")
  tab.click("Lift")
  expect tab.texts(css("#tile-0-1 .bed")) == ["13 words fit"]
}

test "a fixed tile can't be typed over or lifted" {
  tab = open_tab("/")
  tab.click(tile(2, 0))
  expect tab.texts(css(".whereabouts")) == ["All fish, and 4 steps from DUCK."]
  expect tab.count(css("#word")) == 0 and not tab.is_visible("Lift")
}

test "a tile with no neighbors takes any word, even one that stays an egg" {
  tab = open_tab("/")
  tab.click(tile(0, 0))
  expect offered(tab).is_empty()
  tab.type("Word", "g")
  expect offered(tab).size == 48 and tab.is_visible("Keep typing to see the other 61.")
  lay(tab, 0, 0, "echo")
  expect tab.count(css("#tile-0-0 .egg")) == 1
  tab.click(tile(0, 0))
  expect tab.texts(css(".whereabouts")) == ["No ladder leads here, so it stays an egg."]
}

test "a hint types a word for the player to lay" {
  tab = open_tab("/")
  hint_at(tab, 0, 0)
  expect tab.texts(css(".tip")) == ["The floor can still be finished, with BACK on this tile."]
  expect tab.value("Word") == "BACK" and tab.is_visible("0 of 6 laid")
  tab.press("enter")
  expect tab.texts(css("#tile-0-0 .word")) == ["BACK"]
    and not tab.has_text(css(".bench"), "BACK on")
}

test "a hint finds the tile that's in the way, before any tile is impossible" {
  tab = open_tab("/")
  lay(tab, 2, 1, "bask")
  lay(tab, 1, 0, "mass")
  expect tab.count(css(".impossible")) == 0
  tab.press_in(tile(1, 1), "?")
  expect tab.texts(css(".tip"))
    == ["The floor can't be finished as it stands. Lift MASS, and there is a way."]
  expect selected(tab) == "tile-1-0"
}

// The Pantry's arrangement has WARP on this tile, which doesn't fit under YARD.
test "a hint keeps to the floor that the last one led toward" {
  set_time_limit(120s)
  tab = open_tab("/")
  enter(tab, "pantry")
  expect hint_at(tab, 1, 0) == "WARP"
  lay(tab, 0, 0, "yard")
  expect hint_at(tab, 1, 0) == "CARD"
  tab.click("Undo")
  expect tab.is_visible("0 of 8 laid")
  expect hint_at(tab, 1, 0) == "CARD" and hint_at(tab, 0, 0) == "YARD"

  // Another room's hints owe nothing to that one.
  enter(tab, "doorstep")
  expect hint_at(tab, 0, 0) == "BACK"
}

test "a hint that's asked for on a filled tile is for the next empty one" {
  tab = open_tab("/")
  expect hint_at(tab, 0, 2) == "DUSK" and selected(tab) == "tile-1-2"
}

test "holding Enter in the field lays only the word that was typed" {
  tab = open_tab("/")
  tab.type("Word", "bask")
  hold(tab, "enter")
  expect tab.texts(css(".tile .word")) == ["DUCK", "BASS", "BASK", "BUSK"]

  // Once it's let go, it picks again.
  wait(1s)
  tab.press("enter")
  expect tab.is_visible("2 of 6 laid")
}

test "the field keeps only four letters, whatever is typed or pasted" {
  tab = open_tab("/")
  tab.type("Word", "bask")
  tab.type("Word", "BASKET 7")
  expect tab.value("Word") == "BASK"
  tab.type("Word", "")
  tab.paste("Word", "é1!")
  expect tab.value("Word") == "" and tab.is_disabled("Lay")
}

// BASK is a quarter of the way from BASS to DUCK, and BUSK is half.
test "the offered words and the portrait show their own creatures" {
  tab = open_tab("/")
  expect ground(tab, "[role=option]") == quarter_bird
  lay(tab, 2, 1, "bask")
  tab.click(tile(2, 1))
  expect ground(tab, ".portrait") == quarter_bird
  tab.click(tile(2, 2))
  expect ground(tab, ".portrait") == half_bird
}

test "a tile that's used up offers to lift each of its neighbors, in reading order" {
  set_time_limit(120s)
  tab = open_tab("/")
  tab.click(tile(0, 0))
  expect tab.texts(css(".clue")) == ["No neighbors yet, so any word will do."]
  lay(tab, 1, 0, "bask")
  lay(tab, 0, 1, "dusk")
  lay(tab, 1, 1, "busk")
  tab.click(tile(0, 0))
  expect mark(tab, 0, 0) == "used up"
  expect tab.texts(css(".bench .row button")) == ["Lift DUSK", "Lift BASK"]
  tab.click("Lift DUSK")
  expect mark(tab, 0, 0) == "10 words fit" and selected(tab) == "tile-0-1"
}
