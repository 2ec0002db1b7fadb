import test_tabs { BrowserTab, css, open_tab }
import ./helpers { lay, tile }

with test_tabs

fn finish_doorstep(tab: BrowserTab) {
  lay(tab, 2, 1, "bask")
  lay(tab, 1, 0, "bask")
  lay(tab, 1, 1, "busk")
  lay(tab, 1, 2, "dusk")
  lay(tab, 0, 1, "buck")
  expect not tab.is_visible("Fins into wings!")
  lay(tab, 0, 0, "back")
}

test "the last tile finishes the floor, and leads on to the next room" {
  tab = open_tab("/")
  finish_doorstep(tab)
  expect tab.is_visible("Fins into wings!") and tab.is_disabled("Hint")
  expect tab.texts(css(".finale p")) == ["BASS became DUCK across 9 tiles, in 7 different words."]
  tab.click("On to The Pantry")
  expect tab.is_visible("CARP to HAWK") and not tab.is_visible("Fins into wings!")
  tab.click("Floors")
  expect tab.texts(css("#room-doorstep .tally")) == ["Finished"]
}

test "lifting a tile reopens a finished floor" {
  tab = open_tab("/")
  finish_doorstep(tab)
  tab.click("Lift")
  expect not tab.is_visible("Fins into wings!") and tab.is_visible("5 of 6 laid")
}

// On this floor each word is as far from each end as its tile is, so the creatures are 0, 25, 50,
// 75 and 100 percent bird along the diagonals.
test "a finished floor turns fins into wings" {
  tab = open_tab("/")
  finish_doorstep(tab)
  grounds = ["#143a66ff", "#1d6590ff", "#58b0b0ff", "#c4e0ccff", "#fde7b5ff"]
  wing_tips = ["47.0 44.0", "38.2 33.4", "29.4 22.8", "20.5 12.2", "17.0 8.0"]
  for row in 0..3 {
    for column in 0..3 {
      (id, steps) = ("#tile-{row}-{column}", 2 - row + column)
      expect tab.attribute(css("{id} .ground"), "fill") == grounds[steps]
      wing = tab.attribute(css("{id} .near-wing path:first-child"), "d") else ""
      expect wing.words().list()[6..8].join(" ") == wing_tips[steps]
    }
  }
}
