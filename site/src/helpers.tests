// Ways for page tests to work the floor and read it back.
import test_tabs { BrowserTab, css, open_blank_tab, wait }
import ./rooms { Room }

pub fn tile(row: Int, column: Int) -> Text { css("#tile-{row}-{column}") }

// What each tile shows, in reading order.
pub fn shown(tab: BrowserTab) -> Text { tab.texts(css(".tile .word, .tile .bed")).join(" | ") }

// What one tile shows.
pub fn mark(tab: BrowserTab, row: Int, column: Int) -> Text {
  tab.texts(css("#tile-{row}-{column} .word, #tile-{row}-{column} .bed")).join(" | ")
}

pub fn selected(tab: BrowserTab) -> Text? { tab.attribute(css(".tile[aria-current=true]"), "id") }

pub fn offered(tab: BrowserTab) -> List<Text> { tab.texts(css("[role=option]")) }

pub fn lay(tab: BrowserTab, row: Int, column: Int, word: Str) {
  tab.click(tile(row, column))
  tab.type("Word", word)
  tab.click("Lay")
}

pub fn enter(tab: BrowserTab, room: Str) {
  tab.click("Floors")
  tab.click(css("#room-{room}"))
}

// Holds a key for long enough that it repeats.
pub fn hold(tab: BrowserTab, key: Str) {
  tab.key_down(key)
  wait(500ms)
  for _ in 0..3 { tab.key_repeat(key) }
  tab.key_up(key)
}

// The medal in reach and the hints taken.
pub fn standing(tab: BrowserTab) -> Text {
  tab.texts(css(".standing b, .standing span")).join(", ")
}

pub fn flip_offer(tab: BrowserTab) { tab.click("Show the words that fit") }

pub fn hint_at(tab: BrowserTab, row: Int, column: Int) {
  tab.click(tile(row, column))
  tab.click("Hint")
}

// Takes steps in another tab, and leaves this one as unaware of their saves as a frozen tab is.
pub fn unheard_by(tab: BrowserTab, steps: fn(BrowserTab)) {
  other = open_blank_tab(browser: "elsewhere")
  for key in tab.stored_keys(:local) { other.store(:local, key, tab.stored(:local, key)) }
  other.visit("/")
  steps(other)
  for key in other.stored_keys(:local) {
    tab.store(:local, key, other.stored(:local, key), is_heard: false)
  }

  other.close()
}

// The texts that the browser has stored, by key.
pub fn stored_texts(tab: BrowserTab) -> Map<Text, Text?> {
  Map.of(tab.stored_keys(:local), key => (key, tab.stored(:local, key)))
}

// Kills the browser, whose disk only has the texts in `on_disk`, and opens the page again.
pub fn kill(tab: BrowserTab, on_disk: Map<Text, Text?>) -> BrowserTab {
  wait(5s)
  tab.close()
  reopened = open_blank_tab()
  for key in reopened.stored_keys(:local) { reopened.store(:local, key, none) }
  for key, text in on_disk { reopened.store(:local, key, text) }
  reopened.visit("/")
  wait(1s)
  reopened
}

// Three finishes of the Doorstep. A has 7 different words, and the others have 6.
pub const finish_a: List<Text> = ["BACK BUCK DUCK", "BASK BUSK DUSK", "BASS BASK BUSK"]
pub const finish_b: List<Text> = ["BACK BUCK DUCK", "BASK BUSK BUCK", "BASS BASK BUSK"]
pub const finish_c: List<Text> = ["BACK BUCK DUCK", "BASK BACK BUCK", "BASS BASK BUSK"]

// Lays these words on all the tiles that are empty.
pub fn fill(tab: BrowserTab, rows: [Text]) {
  for row, text in rows {
    for column, word in text.words().list() {
      if tab.count(css("#tile-{row}-{column} .word")) == 0 { lay(tab, row, column, word) }
    }
  }
}

// The finish's medal and hints.
pub fn award(tab: BrowserTab) -> Text { tab.texts(css(".finale > .award")).join(" | ") }

pub fn verdict(tab: BrowserTab) -> Text { tab.texts(css(".verdict")).join(" | ") }

// The rooms that show a medal under Floors, as in "doorstep Gold".
pub fn medals(tab: BrowserTab) -> List<Text> {
  tab.click("Floors")
  found = Room.all.flat_map(room => {
    tab.texts(css("#room-{room.name} .best")).map(medal => "{room.name} {medal}")
  })

  tab.click("Close")
  found
}

// The album's cards that have a finish, each with its name, its ends or its size, and its merits.
pub fn cards(tab: BrowserTab) -> List<Text> {
  tab.texts(css(".page-card:not(.blank) :is(.open b, small, .award)"))
    .chunks(4)
    .map(it => it.join(" | "))
}

pub const pantry_finish: List<Text> = [
  "HARP HARD HARK HAWK",
  "WARP WARD HARD HARK",
  "CARP CARD LARD LARK",
]
