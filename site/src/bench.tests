import test_tabs { BrowserTab, css, open_blank_tab, open_tab, wait }
import ./helpers {
  enter, ground, half_bird, hint_at, hold, lay, mark, offered, quarter_bird, selected, shown, tile,
}

with test_tabs

test "the words that fit are offered, and a click lays one and moves on" {
  tab = open_tab("/")
  tab.click(tile(1, 2))
  expect tab.texts(css(".clue")) == ["Find a word one letter from DUCK and BUSK."]
  expect offered(tab) == ["BUCK", "DUSK"]
  tab.click(css("[role=option]", text: "DUSK"))
  expect tab.texts(css("#tile-1-2 .word")) == ["DUSK"]
  expect tab.texts(css(".progress span")) == ["BASS to DUCK", "1 of 6 laid"]
  expect tab.attribute(css("progress"), "value") == "1"
  expect tab.attribute(css("progress"), "max") == "6"
  expect selected(tab) == "tile-1-1"
}

test "typing narrows the offer, and Enter lays the first word of it" {
  tab = open_tab("/")
  tab.click(tile(0, 1))
  tab.type("Word", "du")
  expect offered(tab) == ["DUCT", "DUNK", "DUSK"]
  tab.press("enter")
  expect tab.texts(css("#tile-0-1 .word")) == ["DUCT"]
  expect tab.value("Word") == "" and tab.is_focused("Word")
}

test "a word that's refused is explained, and nothing is laid" {
  (typed, reason) = each(
    ("bas", "Every word has four letters."),
    ("basx", "BASX isn't in the word list."),
    ("bass", "BASS is right next door. Change one letter of it."),
    ("base", "BASE differs from BUSK in 2 places, not one."),
  )

  tab = open_tab("/")
  before = shown(tab)
  lay(tab, 2, 1, typed)
  expect tab.texts(css(".complaint")) == [reason]
  expect shown(tab) == before
  tab.click(tile(0, 0))
  expect not tab.is_visible(reason) and tab.value("Word") == ""
}

test "a third use is refused, and a tile that needs one is used up and not impossible" {
  set_time_limit(120s)
  tab = open_tab("/")
  lay(tab, 1, 0, "bask")
  lay(tab, 0, 1, "dusk")
  lay(tab, 1, 1, "busk")
  expect tab.texts(css("#tile-0-0 .bed")) == ["used up"]
  lay(tab, 0, 0, "busk")
  expect tab.texts(css(".complaint")) == ["BUSK is already on the floor twice."]
  expect tab.texts(css(".clue")) == ["Only BUSK would fit, but no word may be laid a third time."]
}

test "an impossible tile is selected, says why, and offers to lift its neighbor" {
  tab = open_tab("/")
  lay(tab, 2, 1, "bask")
  lay(tab, 0, 0, "pass")
  expect tab.texts(css("#tile-0-1 .bed")) == ["impossible"]
  expect selected(tab) == "tile-0-1"
  expect tab.texts(css(".clue")) == ["No listed word is one letter from PASS and DUCK."]
  expect tab.texts(css(".bench .row button")) == ["Lift PASS"]
  tab.click("Lift PASS")
  expect tab.texts(css("#tile-0-1 .bed")) == ["13 words fit"]
}

test "a laid word tells its distances, and can be replaced or lifted" {
  tab = open_tab("/")
  lay(tab, 0, 1, "luck")
  tab.click(tile(0, 1))
  expect tab.texts(css(".whereabouts")) == ["4 steps from BASS, and 1 from DUCK."]
  expect not offered(tab).has("LUCK") and offered(tab).size == 12
  lay(tab, 0, 1, "buck")
  tab.click(tile(0, 1))
  expect tab.texts(css(".whereabouts")) == ["3 steps from BASS, and 1 from DUCK."]
  expect tab.is_visible("Lift")
  tab.click("Lift")
  expect tab.texts(css("#tile-0-1 .bed")) == ["13 words fit"]
}

test "a fixed tile can't be typed over or lifted" {
  tab = open_tab("/")
  tab.click(tile(2, 0))
  expect tab.texts(css(".whereabouts")) == ["All fish, and 4 steps from DUCK."]
  expect tab.count(css("#word")) == 0 and not tab.is_visible("Lift")
}

test "a tile with no neighbors takes any word, even one that stays an egg" {
  tab = open_tab("/")
  tab.click(tile(0, 0))
  expect offered(tab).is_empty()
  tab.type("Word", "g")
  expect offered(tab).size == 48 and tab.is_visible("Keep typing to see the other 61.")
  lay(tab, 0, 0, "echo")
  expect tab.count(css("#tile-0-0 .egg")) == 1
  tab.click(tile(0, 0))
  expect tab.texts(css(".whereabouts")) == ["No ladder leads here, so it stays an egg."]
}

test "a hint types a word for the player to lay" {
  tab = open_tab("/")
  hint_at(tab, 0, 0)
  expect tab.texts(css(".tip")) == ["The floor can still be finished, with BACK on this tile."]
  expect tab.value("Word") == "BACK" and tab.is_visible("0 of 6 laid")
  tab.press("enter")
  expect tab.texts(css("#tile-0-0 .word")) == ["BACK"]
    and not tab.has_text(css(".bench"), "BACK on")
}

test "a hint finds the tile that's in the way, before any tile is impossible" {
  tab = open_tab("/")
  lay(tab, 2, 1, "bask")
  lay(tab, 1, 0, "mass")
  expect tab.count(css(".impossible")) == 0
  tab.press_in(tile(1, 1), "?")
  expect tab.texts(css(".tip"))
    == ["The floor can't be finished as it stands. Lift MASS, and there is a way."]
  expect selected(tab) == "tile-1-0"
}

// The Pantry's arrangement has WARP on this tile, which doesn't fit under YARD.
test "a hint keeps to the floor that the last one led toward" {
  set_time_limit(120s)
  tab = open_tab("/")
  enter(tab, "pantry")
  expect hint_at(tab, 1, 0) == "WARP"
  lay(tab, 0, 0, "yard")
  expect hint_at(tab, 1, 0) == "CARD"
  tab.click("Undo")
  expect tab.is_visible("0 of 8 laid")
  expect hint_at(tab, 1, 0) == "CARD" and hint_at(tab, 0, 0) == "YARD"

  // Another room's hints owe nothing to that one.
  enter(tab, "doorstep")
  expect hint_at(tab, 0, 0) == "BACK"
}

test "a hint that's asked for on a filled tile is for the next empty one" {
  tab = open_tab("/")
  expect hint_at(tab, 0, 2) == "DUSK" and selected(tab) == "tile-1-2"
}

test "a double click lays one word, and a later click lays another" {
  tab = open_tab("/")

  // The first word takes away the line about gold, which moves the words. After that they stay put.
  if each(false, true) {
    lay(tab, 2, 1, "bask")
    tab.click("Undo")
    wait(1s)
  }

  tab.double_click(css("[role=option]"))
  expect tab.is_visible("1 of 6 laid")
  wait(1s)
  tab.click(css("[role=option]", text: "BUSK"))
  expect tab.is_visible("2 of 6 laid")
}

test "holding Enter in the field lays only the word that was typed" {
  tab = open_tab("/")
  tab.type("Word", "bask")
  hold(tab, "enter")
  expect tab.texts(css(".tile .word")) == ["DUCK", "BASS", "BASK", "BUSK"]

  // Once it's let go, it picks again.
  wait(1s)
  tab.press("enter")
  expect tab.is_visible("2 of 6 laid")
}

test "tapping a word doesn't bring up a phone's keyboard" {
  tab = open_blank_tab()
  tab.add_touch_screen()
  tab.visit("/")
  tab.tap(css("[role=option]"))
  expect tab.is_visible("1 of 6 laid") and not tab.is_focused("Word")
}

test "the field keeps only four letters, whatever is typed or pasted" {
  tab = open_tab("/")
  tab.type("Word", "bask")
  tab.type("Word", "BASKET 7")
  expect tab.value("Word") == "BASK"
  tab.type("Word", "")
  tab.paste("Word", "é1!")
  expect tab.value("Word") == "" and tab.is_disabled("Lay")
}

// BASK is a quarter of the way from BASS to DUCK, and BUSK is half.
test "the offered words and the portrait show their own creatures" {
  tab = open_tab("/")
  expect ground(tab, "[role=option]") == quarter_bird
  lay(tab, 2, 1, "bask")
  tab.click(tile(2, 1))
  expect ground(tab, ".portrait") == quarter_bird
  tab.click(tile(2, 2))
  expect ground(tab, ".portrait") == half_bird
}

fn phone() -> BrowserTab {
  tab = open_blank_tab()
  tab.add_touch_screen()
  tab.visit("/")
  tab.resize(390, 844)
  tab
}

const tray = "[role=listbox]"

// The offered words that are in full view.
fn in_view(tab: BrowserTab) -> List<Text> {
  frame = tab.bounding_box(css(tray))
  var words = List<Text>()
  all_words = offered(tab)
  for index, box in tab.bounding_boxes(css("[role=option]")) {
    is_across = frame.x <= box.x and box.x + box.width <= frame.x + frame.width
    is_down = frame.y <= box.y and box.y + box.height <= frame.y + frame.height
    if is_across and is_down { words.push(all_words[index]) }
  }

  words
}

// How far a swipe scrolls varies by some 40 pixels, so these aim to leave BOSS in the middle.
fn swipe_to_boss(tab: BrowserTab) {
  tab.tap(tile(1, 0))
  for _ in 0..2 {
    tab.finger_down(css(tray), 250.0, 30.0)
    tab.finger_move(css(tray), 0.0, 30.0)
    tab.finger_up()
    wait(1s)
  }

  expect in_view(tab).has("BOSS") and not in_view(tab).has(offered(tab)[0])
}

test "on a phone, the next tile's offer starts at its first word" {
  set_time_limit(120s)
  tab = phone()
  swipe_to_boss(tab)
  tab.tap(tile(0, 1))
  expect in_view(tab)[0] == "BUCK"
  swipe_to_boss(tab)
  tab.tap(css("[role=option]", text: "BOSS"))
  expect selected(tab) == "tile-0-0" and in_view(tab)[0] == "BASS"
}

// What may happen while the offer is scrolled. The Pantry's twin tiles offer the same words.
table Event      | starts_over: Bool {
  other_tile     | true
  twin_tile      | true
  letter_typed   | true
  word_used_up   | true
  same_tile      | false
  album_opened   | false
  move_elsewhere | false
}

fn happen(tab: BrowserTab, event: Event) {
  match event {
    :other_tile => tab.click(tile(1, 0))
    :twin_tile => tab.click(tile(1, 1))
    :letter_typed => tab.press_in(tile(0, 0), "h")
    :word_used_up => {
      other = open_tab("/")
      for (row, column) in [(0, 2), (1, 3)] { lay(other, row, column, "hark") }
    }
    :same_tile => tab.click(tile(0, 0))
    :album_opened => for button in ["Album", "Close"] { tab.click(button) }
    :move_elsewhere => enter(open_tab("/"), "porch")
  }

  wait(1s)
}

test "the offer goes back to its first word just when the tile or its words change" {
  set_time_limit(120s)
  (event, is_arrowed) = (each(Event.all), each(false, true))
  tab = open_tab("/")
  tab.resize(320, 844)
  enter(tab, "pantry")
  tab.click(tile(0, 0))
  if is_arrowed {
    for _ in 0..7 { tab.press_in("Word", "down") }
  } else {
    tab.scroll_by(css(tray), 400.0, 0.0)
  }

  wait(1s)
  scrolled = in_view(tab)
  expect scrolled[0] != offered(tab)[0]
  happen(tab, event)
  if not event.starts_over {
    expect in_view(tab) == scrolled
    return
  }

  (first, id) = (offered(tab)[0], selected(tab) else "")
  expect in_view(tab)[0] == first
  tab.press_in("Word", "enter")
  expect tab.texts(css("#{id} .word")) == [first]
}

test "a wide screen's offer goes back to the top too, and the page stays where it is" {
  set_time_limit(120s)
  tab = open_tab("/")
  tab.resize(1280, 700)
  enter(tab, "gallery")
  tab.click(tile(2, 2))
  tab.scroll_by(css(tray), 0.0, 300.0)
  wait(1s)
  expect in_view(tab)[0] != offered(tab)[0]
  top = tab.bounding_box(css(tray)).y
  tab.click(tile(3, 1))
  expect in_view(tab)[0] == offered(tab)[0] and tab.bounding_box(css(tray)).y == top
}

test "a tile that's used up offers to lift each of its neighbors, in reading order" {
  set_time_limit(120s)
  tab = open_tab("/")
  tab.click(tile(0, 0))
  expect tab.texts(css(".clue")) == ["No neighbors yet, so any word will do."]
  lay(tab, 1, 0, "bask")
  lay(tab, 0, 1, "dusk")
  lay(tab, 1, 1, "busk")
  tab.click(tile(0, 0))
  expect mark(tab, 0, 0) == "used up"
  expect tab.texts(css(".bench .row button")) == ["Lift DUSK", "Lift BASK"]
  tab.click("Lift DUSK")
  expect mark(tab, 0, 0) == "10 words fit" and selected(tab) == "tile-0-1"
}
