import test_tabs { css, open_tab }

with test_tabs

test "the slider turns a fish into a bird, and keys in the dialog don't reach the floor" {
  tab = open_tab("/")
  tab.click("How to play")
  tab.type(css("input[type=range]"), "100")
  expect tab.attribute(css(".specimen .ground"), "fill") == "#fde7b5ff"
  tab.press("b")
  tab.press("escape")
  expect tab.value("Word") == "" and tab.count(css("dialog")) == 0
}
