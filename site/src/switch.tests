import test_tabs { BrowserTab, css, open_tab, wait }
import ./helpers {
  award, enter, fill, finish_a, flip_offer, gold, lay, offered, open_with_only, rooms_key, silver,
  standing, store_texts, stored_texts, tile, unaided_tab, unheard_by,
}

with test_tabs

test "the words that fit can be hidden, which is remembered, and typing still works" {
  tab = open_tab("/")
  expect offered(tab) == ["BASK"]
  flip_offer(tab)
  tab.reload()
  expect offered(tab).is_empty()
  tab.type("Word", "bask")
  tab.press("enter")
  expect tab.is_visible("1 of 6 laid")
}

test "turning the offer on uses it, even if it's turned off again and the word is undone" {
  tab = unaided_tab()
  lay(tab, 0, 0, "back")
  expect standing(tab) == gold
  for _ in 0..2 { flip_offer(tab) }
  expect standing(tab) == silver
  tab.click("Undo")
  expect standing(tab) == silver and tab.is_enabled("Start over")
}

test "an offer that's already on is free until a word is laid" {
  tab = unaided_tab()
  flip_offer(tab)
  enter(tab, "pantry")
  lay(tab, 2, 1, "wren")
  expect standing(tab) == gold
  lay(tab, 2, 1, "card")
  expect standing(tab) == silver
}

test "turning the offer on and off again costs the finish its gold" {
  tab = unaided_tab()
  lay(tab, 0, 0, "back")
  for _ in 0..2 { flip_offer(tab) }
  tab.click("Undo")
  fill(tab, finish_a)
  expect award(tab) == "Silver, 0 hints" and tab.count(css(".finale .silver")) == 1
  expect standing(tab) == ""
}

test "the offer is free on a finished floor, until a word is laid with it on" {
  tab = unaided_tab()
  fill(tab, finish_a)
  flip_offer(tab)
  tab.press("?")
  expect award(tab) == "Gold, 0 hints"
  tab.click(tile(1, 2))
  for key in ["b", "u", "c", "k", "enter"] { tab.press(key) }
  expect award(tab) == "Silver, 0 hints"
  tab.click("Undo")
  expect award(tab) == "Silver, 0 hints"
}

test "a word from an offer that another tab has just turned off still uses it" {
  tab = open_tab("/")
  unheard_by(tab, other => flip_offer(other))
  tab.click(css("[role=option]"))
  expect standing(tab) == silver
}

test "the switch uses the offer in another tab's room only if that tab is on screen" {
  set_time_limit(120s)
  (first, second, is_hidden) = (unaided_tab(), open_tab("/"), each(false, true))
  enter(second, "pantry")
  lay(first, 2, 1, "bask")
  if is_hidden { second.hide() }
  for _ in 0..2 {
    flip_offer(first)
    wait(1s)
  }

  second.show()
  expect standing(second) == if is_hidden { gold } else { silver }
  first.reload()
  expect first.is_visible("The Doorstep") and standing(first) == silver
}

// A window in `room` that shares no storage with `tab`, but starts with a copy of it.
fn window_beside(tab: BrowserTab, name: Str, room: Str) -> BrowserTab {
  window = open_with_only(stored_texts(tab), browser: name)
  enter(window, room)
  window
}

// Every window hears of `tab`'s saves at the same moment, and saves before it hears of any other's.
// Their saves then land in turn, after whatever `tab` has done `meanwhile`.
fn heard_at_once(tab: BrowserTab, windows: [BrowserTab], meanwhile: fn()) {
  heard = stored_texts(tab)
  for window in windows { store_texts(window, heard) }
  meanwhile()
  wait(1s)
  for window in windows {
    for key, text in stored_texts(window) {
      if heard.get(key) != some(text) { tab.store(:local, key, text) }
    }
  }
}

test "windows that hear the switch at once, however late, lose no help and undo nobody's work" {
  set_time_limit(120s)
  rooms: List<Text> = each(["pantry", "porch", "kitchen"], ["porch", "doorstep", "porch"])
  is_heard_late = each(false, true)
  tab = unaided_tab()
  var windows = List<BrowserTab>()
  for index, room in rooms { windows.push(window_beside(tab, "window {index}", room)) }
  flip_offer(tab)
  if is_heard_late { flip_offer(tab) }
  heard_at_once(tab, windows, () => {
    if not is_heard_late { flip_offer(tab) }
    tab.click("Hint")
    tab.click("Lay")
  })

  tab.reload()
  expect not tab.is_checked("Show the words that fit")
  expect tab.is_visible("1 of 6 laid") and standing(tab) == "Bronze in reach, 1 hint"
  for room in ["pantry", "porch", "kitchen"] {
    enter(tab, room)
    expect standing(tab) == if rooms.has(room) { silver } else { gold }
  }
}

test "another window's switch costs only the attempt that was showing, even if storage is full" {
  set_time_limit(120s)
  tab = unaided_tab()
  enter(tab, "pantry")
  lay(tab, 2, 1, "card")
  unheard_by(tab, other => {
    enter(other, "porch")
    for _ in 0..2 { flip_offer(other) }
  })

  tab.set_storage_full(each(false, true))
  enter(tab, "kitchen")
  expect standing(tab) == gold
  enter(tab, "pantry")
  expect standing(tab) == silver
  tab.click("Start over")
  enter(tab, "kitchen")
  enter(tab, "pantry")
  expect standing(tab) == gold
}

type Hearing = at_once | once_back | at_next_move

test "the switch costs gold just if the page was on screen at the time, whenever the page hears" {
  set_time_limit(120s)
  (is_away, flips, hearing) = (each(false, true), each(1, 2), each(Hearing.all))
  tab = unaided_tab()
  lay(tab, 0, 0, "back")
  other = window_beside(tab, "other", "pantry")
  if is_away { tab.hide() }
  wait(1s)
  for _ in 0..flips { flip_offer(other) }
  save = other.stored(:local, rooms_key)
  tab.store(:local, rooms_key, save, is_heard: hearing == :at_once)
  wait(1s)
  tab.show()
  if hearing == :once_back {
    tab.store(:local, rooms_key, none, is_heard: false)
    tab.store(:local, rooms_key, save)
  }

  // Lifting nothing is a move.
  if hearing == :at_next_move { tab.press_in(tile(0, 1), "backspace") }
  expect tab.is_checked("Show the words that fit") == (flips == 1)
  expect standing(tab) == if is_away { gold } else { silver }

  // Once it's back, help counts as it did before.
  wait(1s)
  if flips == 1 { lay(tab, 0, 1, "buck") } else { flip_offer(open_tab("/")) }
  wait(1s)
  expect standing(tab) == silver
}

test "the switch in a tab from before backups costs gold too" {
  tab = unaided_tab()
  tab.store(:local, rooms_key, `{"shows_words": true}`)
  expect standing(tab) == silver
}
