import test_tabs { css, open_tab }
import ./helpers { all_fish, enter, ground, lay, shown, tile }

with test_tabs

test "each room keeps its own work, and its card shows it" {
  tab = open_tab("/")
  lay(tab, 2, 1, "bask")
  doorstep = shown(tab)
  enter(tab, "pantry")
  expect tab.texts(css(".tile .word")) == ["HARD", "HAWK", "HARD", "CARP"]
  expect tab.count(css(".tile")) == 12 and tab.is_disabled("Undo")

  tab.click("Floors")
  expect tab.texts(css("#room-doorstep small")) == ["BASS to DUCK", "1 of 6 laid"]
  expect tab.texts(css("#room-great_hall small")) == ["FISH to FOWL", "0 of 26 laid"]
  expect tab.count(css("#room-doorstep .picture")) == 4
  expect ground(tab, "#room-doorstep .miniature > :nth-child(7)") == all_fish
  tab.click(css("#room-doorstep"))
  expect shown(tab) == doorstep
}

test "choosing the room that's already open keeps its Undo" {
  tab = open_tab("/")
  lay(tab, 2, 1, "bask")
  enter(tab, "doorstep")
  expect tab.is_enabled("Undo") and not tab.is_visible("Choose a floor")
}

test "the courtyard cuts a new floor, which is saved, and Undo brings back the old one" {
  tab = open_tab("/")
  enter(tab, "courtyard")
  lay(tab, 3, 1, "sham")
  first = shown(tab)
  tab.click("Large")
  second = shown(tab)
  expect tab.count(css(".tile")) == 36 and tab.is_visible("0 of 26 laid")
  tab.click(tile(5, 5))
  tab.click("Undo")
  expect shown(tab) == first and tab.count(css(".tile[aria-current=true]")) == 1
  tab.click("Redo")
  tab.reload()
  expect shown(tab) == second
}
