// Fill singles, as it's played on the page.
import random
import test_tabs { BrowserTab, css, open_tab, wait }
import ./board { plain_choices, plain_mark, words_beside }
import ./helpers {
  award, enter, flip_offer, gold, hint_at, hold, lay, mark, medals, selected, shown, silver,
  standing, tile, unheard_by, verdict,
}
import ./words

with test_tabs

// The floor in reading order, with a dot for each empty tile.
fn words_down(tab: BrowserTab) -> Text {
  tab.texts(css(".tile .word, .tile .bed"))
    .map(text => if words.is_listed(text) { text } else { "." })
    .join(" ")
}

fn said(tab: BrowserTab) -> Text { tab.texts(css(".tip")).join(" | ") }

test "a press lays the Doorstep's single, and Undo lifts it" {
  tab = open_tab("/")
  tab.click("Fill singles")
  expect words_down(tab) == ". . DUCK . . . BASS BASK BUSK"
  expect said(tab) == "Laid 1 tile." and tab.is_visible("1 of 6 laid")
  expect mark(tab, 1, 1) == "11 words fit" and tab.is_disabled("Fill singles")
  tab.click("Undo")
  expect mark(tab, 2, 1) == "1 word fits" and tab.is_enabled("Fill singles") and said(tab) == ""
}

test "a new single waits for the next press, and holding the key is one press" {
  tab = open_tab("/")
  enter(tab, "kitchen")
  fresh = shown(tab)
  tab.click("Fill singles")
  expect words_down(tab) == ". SLOW . PROW CROW . . . PLOW PROW . . SLOP . . SHAD . . . PLOP"
  expect mark(tab, 0, 2) == "1 word fits" and said(tab) == "Laid 2 tiles."
  once = shown(tab)
  hold(tab, "!")
  expect words_down(tab) == ". SLOW PLOW PROW CROW . . . PLOW PROW . . SLOP . . SHAD . . . PLOP"
  expect mark(tab, 2, 4) == "1 word fits" and said(tab) == "Laid 1 tile."
  tab.click("Undo")
  expect shown(tab) == once
  tab.click("Undo")
  expect shown(tab) == fresh and tab.is_disabled("Undo")
}

test "holding Enter on the button is one press too" {
  tab = open_tab("/")
  enter(tab, "kitchen")
  tab.focus("Fill singles")
  hold(tab, "enter")
  expect tab.is_visible("2 of 14 laid")
}

test "a press is one move to undo, redo and save" {
  tab = open_tab("/")
  enter(tab, "pantry")
  lay(tab, 1, 1, "yard")
  tab.click(tile(0, 0))
  tab.press("!")
  filled = ". HARD HARK HAWK CARD YARD HARD HARK CARP CARD . ."
  expect said(tab) == "Laid 4 tiles." and words_down(tab) == filled
  tab.click("Undo")
  expect words_down(tab) == ". HARD . HAWK . YARD HARD . CARP . . ."
  tab.click("Redo")
  expect words_down(tab) == filled
  tab.reload()
  expect words_down(tab) == filled
}

test "a press can finish the floor" {
  tab = open_tab("/")
  for (row, column, word) in [(0, 0, "back"), (1, 1, "busk"), (1, 2, "dusk")] {
    lay(tab, row, column, word)
  }

  tab.click("Fill singles")
  expect words_down(tab) == "BACK BUCK DUCK BASK BUSK DUSK BASS BASK BUSK"
  expect award(tab) == "Silver, 0 hints" and verdict(tab) == "The album kept this finish."
  expect tab.has_text(css(".finale p"), "in 7 different words.") and said(tab) == "Laid 3 tiles."
  expect tab.is_focused(css(".finale"))
  tab.click("Start over")
  tab.reload()
  expect medals(tab) == ["doorstep Silver"]
}

test "a press works on a floor that can't be finished, and clears the typed letters" {
  tab = open_tab("/")
  lay(tab, 0, 0, "fish")
  tab.click(tile(1, 1))
  tab.type("Word", "bu")
  tab.click("Fill singles")
  expect words_down(tab) == "FISH . DUCK . . . BASS BASK BUSK"
  expect mark(tab, 0, 1) == "impossible" and mark(tab, 1, 0) == "impossible"
  expect selected(tab) == "tile-1-1" and tab.value("Word") == "" and tab.count(css(".draft")) == 0
}

test "with no single, the key does nothing" {
  tab = open_tab("/")
  enter(tab, "porch")
  expect tab.is_disabled("Fill singles") and not shown(tab).contains("1 word fits")
  tab.focus("Hint")
  tab.press("!")
  expect tab.is_visible("0 of 11 laid") and tab.is_disabled("Undo") and tab.is_focused("Hint")
  expect standing(tab) == gold and said(tab) == ""
}

test "the key is left alone in the field and in a dialog, as ? is" {
  tab = open_tab("/")
  tab.press_in("Word", "!")
  tab.click("How to play")
  tab.press("!")
  tab.press("escape")
  expect tab.is_visible("0 of 6 laid")
  tab.press("!")
  expect tab.is_visible("1 of 6 laid")
}

test "two tabs follow each other's presses" {
  (first, second) = (open_tab("/"), open_tab("/"))
  for tab in [first, second] { enter(tab, "kitchen") }
  first.click("Fill singles")
  wait(1s)
  expect mark(second, 0, 3) == "PROW" and mark(second, 1, 4) == "PROW"
  second.click("Fill singles")
  wait(1s)
  for tab in [first, second] {
    expect mark(tab, 0, 2) == "PLOW" and tab.is_visible("3 of 14 laid")
  }

  expect said(first) == "" and said(second) == "Laid 1 tile."
}

test "a tab that hasn't heard of another's press lays no single that it wasn't showing" {
  tab = open_tab("/")
  enter(tab, "kitchen")
  unheard_by(tab, other => other.click("Fill singles"))
  tab.click("Fill singles")
  expect tab.is_visible("Another tab had changed this floor, so try that again.")
  expect mark(tab, 0, 2) == "1 word fits" and tab.is_visible("2 of 14 laid") and said(tab) == ""
}

test "the panel counts only the singles that the rules let it lay" {
  tab = open_tab("/")
  enter(tab, "pantry")
  lay(tab, 0, 0, "hark")
  expect [mark(tab, 0, 2), mark(tab, 1, 0), mark(tab, 1, 3)].all(text => text == "1 word fits")
  tab.click("Fill singles")
  expect words_down(tab) == "HARK HARD HARK HAWK HARP . HARD . CARP . . ."
  expect said(tab) == "Laid 2 tiles." and mark(tab, 1, 3) == "used up"
}

test "the selection moves on only if the press filled its tile, and as it does after a word" {
  (pressed, typed) = (open_tab("/"), open_tab("/", browser: "other"))
  lay(typed, 2, 1, "bask")
  expect selected(typed) == "tile-1-1"
  for (row, column) in [(2, 1), (0, 0), (0, 2)] {
    pressed.click(tile(row, column))
    pressed.click("Fill singles")
    expect selected(pressed) == if row == 2 { selected(typed) } else { "tile-{row}-{column}" }
    expect pressed.is_focused(css(".tile[aria-current=true]"))
    pressed.click("Undo")
  }
}

test "what was laid is said until a tile is selected or a move is made" {
  tab = open_tab("/")
  tab.click("Fill singles")
  for key in ["b", "u", "s", "k"] { tab.press(key) }
  expect said(tab) == "Laid 1 tile."
  tab.press(each("up", "enter"))
  expect said(tab) == ""
}

test "a press clears a hint, which counts again if it's asked for again" {
  tab = open_tab("/")
  hint_at(tab, 0, 0)
  tab.press("!")
  expect said(tab) == "Laid 1 tile." and tab.value("Word") == "" and selected(tab) == "tile-0-0"
  expect standing(tab) == "Bronze in reach, 1 hint"
  tab.click("Hint")
  expect standing(tab) == "Bronze in reach, 2 hints"
}

test "a press uses the offer even with the switch off, and Undo doesn't take that back" {
  tab = open_tab("/")
  if each(false, true) { flip_offer(tab) }
  tab.click("Fill singles")
  expect standing(tab) == silver
  tab.click("Undo")
  tab.reload()
  expect standing(tab) == silver and tab.is_visible("0 of 6 laid")
}

test "Fill singles does what the marks say on random floors, and Undo and Redo take it whole" {
  set_time_limit(120s)
  tab = open_tab("/")
  enter(tab, "pantry")
  start: List<Text> = tab.texts(css(".tile .word, .tile .bed"))
    .map(mark => if words.is_listed(mark) { mark } else { "" })
  var tiles = copy start, rng = random.new(1), presses = 0, left_empty = 0

  // Singles are seldom at odds, so it takes a long run to meet some that are.
  for round in 1..=72 {
    at = rng.below(12)
    if tiles[at] == "" and not words_beside(tiles, at).is_empty() {
      if rng.choice(plain_choices(tiles, at)) is some(word) {
        tiles[at] = word
        lay(tab, at / 4, at % 4, word)
      }
    }

    marks = List.filled_by(12, other => plain_mark(tiles, other))
    expect tab.is_enabled("Fill singles") == marks.has("1 word fits")
    if marks.has("1 word fits") {
      before = copy tiles
      for other, mark in marks {
        if mark != "1 word fits" { continue }
        word = plain_choices(before, other)[0]
        if plain_choices(tiles, other).has(word) { tiles[other] = word } else { left_empty += 1 }
      }

      filled = List.filled_by(12, other => plain_mark(tiles, other))
      for (button, expected) in [("Fill singles", filled), ("Undo", marks), ("Redo", filled)] {
        tab.click(button)
        expect shown(tab) == expected.join(" | ")
      }

      presses += 1
    }

    if round % 3 == 0 {
      tab.click("Start over")
      tiles = copy start
    }
  }

  expect presses > 5 and left_empty > 0
}
