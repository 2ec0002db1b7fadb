import test_tabs { css, open_tab }

with test_tabs

test "the frieze runs from the sea to the sky" {
  tab = open_tab("/")
  expect tab.attribute(css(".frieze > :first-child .ground"), "fill") == "#143a66ff"
  expect tab.attribute(css(".frieze > :last-child .ground"), "fill") == "#fde7b5ff"
}
