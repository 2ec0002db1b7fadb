import test_tabs { css, open_tab }
import ./helpers { all_bird, ground }

with test_tabs

test "the slider turns a fish into a bird, and keys in the dialog don't reach the floor" {
  tab = open_tab("/")
  tab.click("How to play")
  tab.type(css("input[type=range]"), "100")
  expect ground(tab, ".specimen") == all_bird
  tab.press("b")
  tab.press("escape")
  expect tab.value("Word") == "" and tab.count(css("dialog")) == 0
}

test "each medal is drawn and explained" {
  tab = open_tab("/")
  tab.click("How to play")
  expect tab.texts(css(".medals li")) == [
    "Gold is for no help at all.",
    "Silver is for using the offer, but no hint.",
    "Bronze is for taking any hint.",
  ]
  expect tab.count(css(".medals li:first-child .gold, .medals li:last-child .bronze")) == 2
}

test "Fill singles is explained, with its key and what it costs" {
  tab = open_tab("/")
  tab.click("How to play")
  expect tab.has_text(
    css("dialog"),
    "Fill singles lays the word on each tile that says “1 word fits”",
  )
  expect tab.has_text(css("dialog"), "Fill singles uses the offer too, even while it's off.")
  expect tab.texts(css("dialog dt"))[1] == "Fill singles" and tab.texts(css("dialog dd"))[1] == "!"
}
