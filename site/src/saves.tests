import test_tabs { css, open_tab, wait }
import ./helpers { enter, lay, shown, tile }

with test_tabs

test "a reload comes back to the same room and the same tiles" {
  tab = open_tab("/")
  enter(tab, "pantry")
  lay(tab, 2, 1, "card")
  lay(tab, 1, 0, "warp")
  tab.click("Undo")
  before = shown(tab)
  tab.reload()
  expect shown(tab) == before and tab.is_visible("1 of 8 laid")
}

test "lifting a word and starting over are saved too" {
  tab = open_tab("/")
  lay(tab, 2, 1, "bask")
  tab.click(tile(2, 1))
  tab.click(each("Lift", "Start over"))
  tab.reload()
  expect tab.is_visible("0 of 6 laid")
}

test "two tabs share a floor, and neither can undo the other's work" {
  (first, second) = (open_tab("/"), open_tab("/"))
  lay(first, 2, 1, "bask")
  lay(second, 1, 2, "dusk")
  wait(1s)
  expect first.texts(css(".tile .word")) == ["DUCK", "DUSK", "BASS", "BASK", "BUSK"]
  expect shown(first) == shown(second) and first.is_disabled("Undo")
}

test "two tabs in different rooms leave each other alone" {
  (first, second) = (open_tab("/"), open_tab("/"))
  enter(second, "pantry")
  lay(first, 2, 1, "bask")
  lay(second, 2, 1, "card")
  wait(1s)
  expect first.is_visible("1 of 6 laid") and first.is_enabled("Undo")
  enter(second, "doorstep")
  expect shown(second) == shown(first)
}

test "a saved floor that breaks a rule is dropped, and the other rooms are kept" {
  damaged = each(
    `[". . DUCK", ". . .", "BASS WREN BUSK"]`,
    `[". . DUCK", ". . .", "PASS . BUSK"]`,
    `[". DUCK", "BASS ."]`,
    `[]`,
  )

  pantry = `[". HARD . HAWK", ". . HARD .", "CARP CARD . ."]`
  tab = open_tab("/")
  tab.store(
    :local,
    "fish-to-fowl",
    `{"floors": {"doorstep": ` + damaged + `, "pantry": ` + pantry + "}}",
  )
  tab.reload()
  expect tab.texts(css(".tile .word")) == ["DUCK", "BASS", "BUSK"]
  enter(tab, "pantry")
  expect tab.is_visible("1 of 8 laid")
}

test "play goes on when nothing can be saved" {
  tab = open_tab("/")
  tab.set_storage_full(true)
  lay(tab, 2, 1, "bask")
  lay(tab, 1, 2, "dusk")
  expect tab.is_visible("2 of 6 laid")
}
