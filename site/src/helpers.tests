// Ways for page tests to work the floor and read it back.
import test_tabs { BrowserTab, css, open_blank_tab, open_tab, wait }
import ./rooms { Room }

pub fn tile(row: Int, column: Int) -> Text { css("#tile-{row}-{column}") }

// What each tile shows, in reading order.
pub fn shown(tab: BrowserTab) -> Text { tab.texts(css(".tile .word, .tile .bed")).join(" | ") }

// What one tile shows.
pub fn mark(tab: BrowserTab, row: Int, column: Int) -> Text {
  tab.texts(css("#tile-{row}-{column} .word, #tile-{row}-{column} .bed")).join(" | ")
}

pub fn selected(tab: BrowserTab) -> Text? { tab.attribute(css(".tile[aria-current=true]"), "id") }

pub fn offered(tab: BrowserTab) -> List<Text> { tab.texts(css("[role=option]")) }

// The color behind a creature says how much of a bird it is.
pub const all_fish = "#143a66ff"
pub const quarter_bird = "#1d6590ff"
pub const half_bird = "#58b0b0ff"
pub const three_quarters_bird = "#c4e0ccff"
pub const all_bird = "#fde7b5ff"

pub fn ground(tab: BrowserTab, picture: Str) -> Text? {
  tab.attribute(css("{picture} .ground"), "fill")
}

pub fn lay(tab: BrowserTab, row: Int, column: Int, word: Str) {
  tab.click(tile(row, column))
  tab.type("Word", word)
  tab.click("Lay")
}

pub fn enter(tab: BrowserTab, room: Str) {
  tab.click("Floors")
  tab.click(css("#room-{room}"))
}

// Holds a key for long enough that it repeats.
pub fn hold(tab: BrowserTab, key: Str) {
  tab.key_down(key)
  wait(500ms)
  for _ in 0..3 { tab.key_repeat(key) }
  tab.key_up(key)
}

// The medal in reach and the hints taken.
pub fn standing(tab: BrowserTab) -> Text {
  tab.texts(css(".standing b, .standing span")).join(", ")
}

pub const gold = "Gold in reach, 0 hints"
pub const silver = "Silver in reach, 0 hints"

pub fn flip_offer(tab: BrowserTab) { tab.click("Show the words that fit") }

// Opens the page, and turns the switch off.
pub fn unaided_tab() -> BrowserTab {
  tab = open_tab("/")
  flip_offer(tab)
  tab
}

// Returns the word that the hint types, if any.
pub fn hint_at(tab: BrowserTab, row: Int, column: Int) -> ignorable Text {
  tab.click(tile(row, column))
  tab.click("Hint")
  tab.value("Word")
}

// The keys are spelled out here, and not taken from the code, so a test fails if one changes.
pub const rooms_key = "fish-to-fowl"
pub const album_key = "fish-to-fowl-album"

// The texts that a browser has stored, by key.
pub fn stored_texts(tab: BrowserTab) -> Map<Text, Text?> {
  Map.of(tab.stored_keys(:local), key => (key, tab.stored(:local, key)))
}

pub fn store_texts(tab: BrowserTab, texts: Map<Text, Text?>, is_heard: Bool = true) {
  for key, text in texts { tab.store(:local, key, text, is_heard: is_heard) }
}

// Opens the page once this text has been stored.
pub fn open_with(key: Str, text: Str) -> BrowserTab {
  tab = open_blank_tab()
  tab.store(:local, key, text)
  tab.visit("/")
  tab
}

// Opens the page in a browser that has these texts stored, and no others.
pub fn open_with_only(texts: Map<Text, Text?>, browser: Str = "tab") -> BrowserTab {
  tab = open_blank_tab(browser: browser)
  for key in tab.stored_keys(:local) { tab.store(:local, key, none) }
  store_texts(tab, texts)
  tab.visit("/")
  tab
}

// Takes steps in another tab, and leaves this one as unaware of their saves as a frozen tab is.
pub fn unheard_by(tab: BrowserTab, steps: fn(BrowserTab)) {
  other = open_with_only(stored_texts(tab), browser: "elsewhere")
  steps(other)
  store_texts(tab, stored_texts(other), is_heard: false)
  other.close()
}

// Kills the browser, whose disk only has the texts in `on_disk`, and opens the page again.
pub fn kill(tab: BrowserTab, on_disk: Map<Text, Text?>) -> BrowserTab {
  wait(5s)
  tab.close()
  reopened = open_with_only(on_disk)
  wait(1s)
  reopened
}

// Three finishes of the Doorstep. A has 7 different words, and the others have 6.
pub const finish_a: List<Text> = ["BACK BUCK DUCK", "BASK BUSK DUSK", "BASS BASK BUSK"]
pub const finish_b: List<Text> = ["BACK BUCK DUCK", "BASK BUSK BUCK", "BASS BASK BUSK"]
pub const finish_c: List<Text> = ["BACK BUCK DUCK", "BASK BACK BUCK", "BASS BASK BUSK"]

pub const pantry_finish: List<Text> = [
  "HARP HARD HARK HAWK",
  "WARP WARD HARD HARK",
  "CARP CARD LARD LARK",
]

// Lays these words on all the tiles that are empty.
pub fn fill(tab: BrowserTab, rows: [Text]) {
  for row, text in rows {
    for column, word in text.words().list() {
      if tab.count(css("#tile-{row}-{column} .word")) == 0 { lay(tab, row, column, word) }
    }
  }
}

// The finish's medal and hints.
pub fn award(tab: BrowserTab) -> Text { tab.texts(css(".finale > .award")).join(" | ") }

pub fn verdict(tab: BrowserTab) -> Text { tab.texts(css(".verdict")).join(" | ") }

// The rooms that show a medal under Floors, as in "doorstep Gold".
pub fn medals(tab: BrowserTab) -> List<Text> {
  tab.click("Floors")
  found = Room.all.flat_map(room => {
    tab.texts(css("#room-{room.name} .best")).map(medal => "{room.name} {medal}")
  })

  tab.click("Close")
  found
}

// The album's cards that have a finish, each with its name, its ends or its size, and its merits.
pub fn cards(tab: BrowserTab) -> List<Text> {
  tab.texts(css(".page-card:not(.blank) :is(.open b, small, .award)"))
    .chunks(4)
    .map(it => it.join(" | "))
}
