// Ways for page tests to work the floor and read it back.
import test_tabs { BrowserTab, css, wait }

pub fn tile(row: Int, column: Int) -> Text { css("#tile-{row}-{column}") }

// What each tile shows, in reading order.
pub fn shown(tab: BrowserTab) -> Text { tab.texts(css(".tile .word, .tile .bed")).join(" | ") }

pub fn selected(tab: BrowserTab) -> Text? { tab.attribute(css(".tile[aria-current=true]"), "id") }

pub fn offered(tab: BrowserTab) -> List<Text> { tab.texts(css("[role=option]")) }

pub fn lay(tab: BrowserTab, row: Int, column: Int, word: Str) {
  tab.click(tile(row, column))
  tab.type("Word", word)
  tab.click("Lay")
}

pub fn enter(tab: BrowserTab, room: Str) {
  tab.click("Floors")
  tab.click(css("#room-{room}"))
}

// Holds a key for long enough that it repeats.
pub fn hold(tab: BrowserTab, key: Str) {
  tab.key_down(key)
  wait(500ms)
  for _ in 0..3 { tab.key_repeat(key) }
  tab.key_up(key)
}
