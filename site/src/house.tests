import test_tabs { css, open_tab }
import ./helpers { enter, lay, shown }

with test_tabs

test "each room keeps its own work, and its card shows it" {
  tab = open_tab("/")
  lay(tab, 2, 1, "bask")
  doorstep = shown(tab)
  enter(tab, "pantry")
  expect tab.texts(css(".tile .word")) == ["HARD", "HAWK", "HARD", "CARP"]
  expect tab.count(css(".tile")) == 12 and tab.is_disabled("Undo")

  tab.click("Floors")
  expect tab.texts(css("#room-doorstep small")) == ["BASS to DUCK", "1 of 6 laid"]
  expect tab.texts(css("#room-great_hall small")) == ["FISH to FOWL", "0 of 26 laid"]
  expect tab.count(css("#room-doorstep .picture")) == 4
  tab.click(css("#room-doorstep"))
  expect shown(tab) == doorstep
}

test "choosing the room that's already open keeps its Undo" {
  tab = open_tab("/")
  lay(tab, 2, 1, "bask")
  enter(tab, "doorstep")
  expect tab.is_enabled("Undo") and not tab.is_visible("Choose a floor")
}
