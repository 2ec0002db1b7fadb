import test_tabs { BrowserTab, css, open_blank_tab, open_tab, wait }
import ./helpers { enter, lay, offered, selected, tile }

with test_tabs

test "the words that fit are offered, and a click lays one and moves on" {
  tab = open_tab("/")
  tab.click(tile(1, 2))
  expect tab.texts(css(".clue")) == ["Find a word one letter from DUCK and BUSK."]
  expect offered(tab) == ["BUCK", "DUSK"]
  tab.click(css("[role=option]", text: "DUSK"))
  expect tab.texts(css("#tile-1-2 .word")) == ["DUSK"]
  expect tab.texts(css(".progress span")) == ["BASS to DUCK", "1 of 6 laid"]
  expect tab.attribute(css("progress"), "value") == "1"
  expect tab.attribute(css("progress"), "max") == "6"
  expect selected(tab) == "tile-1-1"
}

test "typing narrows the offer, and Enter lays the first word of it" {
  tab = open_tab("/")
  tab.click(tile(0, 1))
  tab.type("Word", "du")
  expect offered(tab) == ["DUCT", "DUNK", "DUSK"]
  tab.press("enter")
  expect tab.texts(css("#tile-0-1 .word")) == ["DUCT"]
  expect tab.value("Word") == "" and tab.is_focused("Word")
}

test "a double click lays one word, and a later click lays another" {
  tab = open_tab("/")

  // The first word takes away the line about gold, which moves the words. After that they stay put.
  if each(false, true) {
    lay(tab, 2, 1, "bask")
    tab.click("Undo")
    wait(1s)
  }

  tab.double_click(css("[role=option]"))
  expect tab.is_visible("1 of 6 laid")
  wait(1s)
  tab.click(css("[role=option]", text: "BUSK"))
  expect tab.is_visible("2 of 6 laid")
}

test "tapping a word doesn't bring up a phone's keyboard" {
  tab = open_blank_tab()
  tab.add_touch_screen()
  tab.visit("/")
  tab.tap(css("[role=option]"))
  expect tab.is_visible("1 of 6 laid") and not tab.is_focused("Word")
}

fn phone() -> BrowserTab {
  tab = open_blank_tab()
  tab.add_touch_screen()
  tab.visit("/")
  tab.resize(390, 844)
  tab
}

const listbox = "[role=listbox]"

// The offered words that are in full view.
fn in_view(tab: BrowserTab) -> List<Text> {
  frame = tab.bounding_box(css(listbox))
  var seen = List<Text>()
  all_words = offered(tab)
  for index, box in tab.bounding_boxes(css("[role=option]")) {
    is_across = frame.x <= box.x and box.x + box.width <= frame.x + frame.width
    is_down = frame.y <= box.y and box.y + box.height <= frame.y + frame.height
    if is_across and is_down { seen.push(all_words[index]) }
  }

  seen
}

// How far a swipe scrolls varies by some 40 pixels, so these aim to leave BOSS in the middle.
fn swipe_to_boss(tab: BrowserTab) {
  tab.tap(tile(1, 0))
  for _ in 0..2 {
    tab.finger_down(css(listbox), 250.0, 30.0)
    tab.finger_move(css(listbox), 0.0, 30.0)
    tab.finger_up()
    wait(1s)
  }

  expect in_view(tab).has("BOSS") and not in_view(tab).has(offered(tab)[0])
}

test "on a phone, the next tile's offer starts at its first word" {
  set_time_limit(120s)
  tab = phone()
  swipe_to_boss(tab)
  tab.tap(tile(0, 1))
  expect in_view(tab)[0] == "BUCK"
  swipe_to_boss(tab)
  tab.tap(css("[role=option]", text: "BOSS"))
  expect selected(tab) == "tile-0-0" and in_view(tab)[0] == "BASS"
}

// What may happen while the offer is scrolled. The Pantry's twin tiles offer the same words.
table Event      | starts_over: Bool {
  other_tile     | true
  twin_tile      | true
  letter_typed   | true
  word_used_up   | true
  same_tile      | false
  album_opened   | false
  move_elsewhere | false
}

fn happen(tab: BrowserTab, event: Event) {
  match event {
    :other_tile => tab.click(tile(1, 0))
    :twin_tile => tab.click(tile(1, 1))
    :letter_typed => tab.press_in(tile(0, 0), "h")
    :word_used_up => {
      other = open_tab("/")
      for (row, column) in [(0, 2), (1, 3)] { lay(other, row, column, "hark") }
    }
    :same_tile => tab.click(tile(0, 0))
    :album_opened => for button in ["Album", "Close"] { tab.click(button) }
    :move_elsewhere => enter(open_tab("/"), "porch")
  }

  wait(1s)
}

test "the offer goes back to its first word just when the tile or its words change" {
  set_time_limit(120s)
  (event, is_arrowed) = (each(Event.all), each(false, true))
  tab = open_tab("/")
  tab.resize(320, 844)
  enter(tab, "pantry")
  tab.click(tile(0, 0))
  if is_arrowed {
    for _ in 0..7 { tab.press_in("Word", "down") }
  } else {
    tab.scroll_by(css(listbox), 400.0, 0.0)
  }

  wait(1s)
  scrolled = in_view(tab)
  expect scrolled[0] != offered(tab)[0]
  happen(tab, event)
  if not event.starts_over {
    expect in_view(tab) == scrolled
    return
  }

  (first, id) = (offered(tab)[0], selected(tab) else "")
  expect in_view(tab)[0] == first
  tab.press_in("Word", "enter")
  expect tab.texts(css("#{id} .word")) == [first]
}

test "a wide screen's offer goes back to the top too, and the page stays where it is" {
  set_time_limit(120s)
  tab = open_tab("/")
  tab.resize(1280, 700)
  enter(tab, "gallery")
  tab.click(tile(2, 2))
  tab.scroll_by(css(listbox), 0.0, 300.0)
  wait(1s)
  expect in_view(tab)[0] != offered(tab)[0]
  top = tab.bounding_box(css(listbox)).y
  tab.click(tile(3, 1))
  expect in_view(tab)[0] == offered(tab)[0] and tab.bounding_box(css(listbox)).y == top
}
