import test_tabs { css, open_tab }
import ./helpers { shown, tile }

with test_tabs

test "the first floor shows its fixed words, and how many words fit beside them" {
  tab = open_tab("/")
  expect shown(tab)
    == "empty | 13 words fit | DUCK | 14 words fit | empty | 2 words fit | BASS | 1 word fits | BUSK"
  expect tab.texts(css(".tile.fixed .word")) == ["DUCK", "BASS", "BUSK"]
}

test "a click selects a tile" {
  tab = open_tab("/")
  tab.click(tile(0, 1))
  expect tab.attribute(css(".tile[aria-current=true]"), "id") == "tile-0-1"
}
