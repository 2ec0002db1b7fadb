import test_tabs { open_tab }
import ./helpers { enter, lay, shown, tile }

with test_tabs

test "a reload comes back to the same room and the same tiles" {
  tab = open_tab("/")
  enter(tab, "pantry")
  lay(tab, 2, 1, "card")
  lay(tab, 1, 0, "warp")
  tab.click("Undo")
  before = shown(tab)
  tab.reload()
  expect shown(tab) == before and tab.is_visible("1 of 8 laid")
}

test "lifting a word and starting over are saved too" {
  tab = open_tab("/")
  lay(tab, 2, 1, "bask")
  tab.click(tile(2, 1))
  tab.click(each("Lift", "Start over"))
  tab.reload()
  expect tab.is_visible("0 of 6 laid")
}

test "play goes on when nothing can be saved" {
  tab = open_tab("/")
  tab.set_storage_full(true)
  lay(tab, 2, 1, "bask")
  lay(tab, 1, 2, "dusk")
  expect tab.is_visible("2 of 6 laid")
  enter(tab, "pantry")
  enter(tab, "doorstep")
  expect tab.is_visible("2 of 6 laid")
}
