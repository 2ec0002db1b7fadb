import test_tabs { open_tab }
import ./helpers { flip_offer, gold, lay, silver, standing }

with test_tabs

const for_gold = "For gold, turn off the words that fit before you lay one."

test "the line about gold shows just while gold is in reach and the offer is on" {
  tab = open_tab("/")
  expect standing(tab) == gold and tab.is_visible(for_gold)
  lay(tab, 0, 0, "back")
  expect standing(tab) == silver and not tab.is_visible(for_gold)
  tab.click("Start over")
  expect standing(tab) == gold and tab.is_visible(for_gold)
  tab.click("Hint")
  expect standing(tab) == "Bronze in reach, 1 hint" and not tab.is_visible(for_gold)
  tab.click("Start over")
  flip_offer(tab)
  expect standing(tab) == gold and not tab.is_visible(for_gold)
}
