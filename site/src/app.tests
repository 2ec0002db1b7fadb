import test_tabs { css, open_blank_tab, open_tab }
import ./helpers { all_bird, all_fish, enter, ground }

with test_tabs

test "the frieze runs from the sea to the sky" {
  tab = open_tab("/")
  expect ground(tab, ".frieze > :first-child") == all_fish
  expect ground(tab, ".frieze > :last-child") == all_bird
}

test "the largest floor fits a phone, with the words for a tile on the same screen" {
  tab = open_blank_tab()
  if each(false, true) { tab.add_touch_screen() }
  tab.visit("/")
  tab.resize(360, 740)
  enter(tab, "great_hall")
  expect not tab.overflows_horizontally(css("html"))
  tray = tab.bounding_box(css("[role=listbox]"))
  expect tray.y + tray.height <= 740.0
}

test "nothing that's clicked or typed at random breaks the page" {
  set_time_limit(120s)
  open_tab("/").run_random_steps(120)
}

test "the masthead fits a window of any width" {
  tab = open_tab("/")
  for width in [320, 481, 897, 961] {
    tab.resize(width, 740)
    expect not tab.overflows_horizontally(css(".masthead"))
  }
}

test "the tools fit a window of any width, with Fill singles beside Hint" {
  tab = open_blank_tab()
  if each(false, true) { tab.add_touch_screen() }
  tab.visit("/")
  for width in [320, 360, 481, 897] {
    tab.resize(width, 740)
    expect not tab.overflows_horizontally(css(".tools"))
    expect tab.bounding_box("Fill singles").y == tab.bounding_box("Hint").y
  }
}
