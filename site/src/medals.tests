// The help that the page counts in an attempt. What the switch costs is in switch.tests.
import test_tabs { css }
import ./helpers { enter, flip_offer, gold, hint_at, lay, silver, standing, tile, unaided_tab }

with test_tabs

test "each new hint counts, and only a new attempt is without them" {
  set_time_limit(120s)
  tab = unaided_tab()
  for _ in 0..2 {
    tab.click("Hint")
    expect tab.value("Word") == "BASK" and standing(tab) == "Bronze in reach, 1 hint"
  }

  tab.click(tile(0, 0))
  tab.press("?")
  expect tab.value("Word") == "BACK" and standing(tab) == "Bronze in reach, 2 hints"
  tab.press("enter")
  tab.click("Undo")
  tab.reload()
  enter(tab, "pantry")
  expect standing(tab) == gold
  enter(tab, "doorstep")
  expect standing(tab) == "Bronze in reach, 2 hints" and tab.is_visible("0 of 6 laid")
  tab.click("Start over")
  expect standing(tab) == gold and tab.is_disabled("Start over")
  tab.click("Undo")
  expect standing(tab) == "Bronze in reach, 2 hints"
  tab.click("Redo")
  expect standing(tab) == gold
}

test "a hint to lift counts once too, and any hint counts again once it has gone" {
  tab = unaided_tab()
  lay(tab, 0, 0, "wren")
  for _ in 0..2 { tab.click("Hint") }
  expect tab.has_text(css(".tip"), "Lift WREN") and standing(tab) == "Bronze in reach, 1 hint"
  hint_at(tab, 0, 0)
  tab.reload()
  expect standing(tab) == "Bronze in reach, 2 hints"
}

test "help that's taken after an Undo stays with its own attempt, whichever way it's left" {
  tab = unaided_tab()
  lay(tab, 2, 1, "bask")
  tab.click("Start over")
  lay(tab, 1, 2, "dusk")
  for _ in 0..2 { flip_offer(tab) }
  for _ in 0..3 { tab.click("Undo") }
  tab.click("Hint")
  for (button, expected) in [
    ("Redo", "Bronze in reach, 1 hint"),
    ("Redo", silver),
    ("Redo", silver),
    ("Undo", silver),
    ("Undo", "Bronze in reach, 1 hint"),
  ] {
    tab.click(button)
    expect standing(tab) == expected
  }
}
