// Ways for page tests to work the floor and read it back.
import test_tabs { BrowserTab, css }

pub fn tile(row: Int, column: Int) -> Text { css("#tile-{row}-{column}") }

// What each tile shows, in reading order.
pub fn shown(tab: BrowserTab) -> Text { tab.texts(css(".tile .word, .tile .bed")).join(" | ") }
