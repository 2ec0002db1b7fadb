import test_tabs { BrowserTab, css, open_tab }
import ./helpers { award, hold, lay, mark, selected, shown, tile }

with test_tabs

fn press_all(tab: BrowserTab, keys: Str) {
  for key in keys.words() { tab.press(key) }
}

test "letters go onto the selected tile, and Enter lays them" {
  tab = open_tab("/")
  press_all(tab, "b a x 7 backspace s")
  expect tab.texts(css("#tile-2-1 .draft span")) == ["B", "A", "S", ""]
  expect tab.value("Word") == "BAS"
  press_all(tab, "k y enter")
  expect tab.texts(css("#tile-2-1 .word")) == ["BASK"]
  expect selected(tab) == "tile-1-1" and tab.is_focused(tile(1, 1))
}

test "the arrows move the selection, stop at the edges and drop a half-typed word" {
  tab = open_tab("/")
  tab.click(tile(1, 1))
  press_all(tab, "b a up up left left")
  expect selected(tab) == "tile-0-0" and tab.is_focused(tile(0, 0))
  expect tab.value("Word") == ""
  press_all(tab, "right right right down down down")
  expect selected(tab) == "tile-2-2"
}

test "Backspace lifts a word, unless it's being held to clear some letters" {
  tab = open_tab("/")
  lay(tab, 2, 1, "bask")
  tab.click(tile(2, 1))
  tab.press("b")
  tab.key_down("backspace")
  tab.key_repeat("backspace")
  tab.key_up("backspace")
  expect tab.texts(css("#tile-2-1 .word")) == ["BASK"]
  tab.press("backspace")
  expect tab.texts(css("#tile-2-1 .bed")) == ["1 word fits"]
}

test "holding a key that lays or lifts changes the floor just as pressing it once does" {
  set_time_limit(120s)
  (key, typed, is_in_field) = (each("enter", "backspace"), each("", "b a s k"), each(false, true))
  (pressed, held) = (open_tab("/"), open_tab("/", browser: "other"))
  for tab in [pressed, held] {
    lay(tab, 1, 0, "bash")
    tab.click(tile(1, 0))
    if is_in_field { tab.focus("Word") }
    press_all(tab, typed)
  }

  pressed.press(key)
  hold(held, key)
  expect shown(held) == shown(pressed)
}

test "a fixed tile takes no keys" {
  tab = open_tab("/")
  before = shown(tab)
  tab.click(tile(2, 2))
  press_all(tab, "backspace b u s y")
  expect shown(tab) == before and tab.is_visible("This tile is fixed.")
}

test "each move can be undone and redone, even starting over" {
  tab = open_tab("/")
  fresh = shown(tab)
  expect tab.is_disabled("Undo") and tab.is_disabled("Redo")
  lay(tab, 1, 2, "dusk")
  lay(tab, 0, 0, "zzzz")
  laid = shown(tab)
  tab.click("Start over")
  expect shown(tab) == fresh
  tab.click("Undo")
  expect shown(tab) == laid and selected(tab) == "tile-1-2"
  tab.press("control+z")
  expect shown(tab) == fresh and tab.is_disabled("Undo")
  tab.click("Redo")
  expect shown(tab) == laid
}

test "Undo's keys leave a half-typed word alone when there's nothing to undo" {
  tab = open_tab("/")
  tab.click(tile(0, 0))
  press_all(tab, "b a control+z")
  expect selected(tab) == "tile-0-0" and tab.value("Word") == "BA"
}

test "a shortcut does nothing while its button is disabled" {
  set_time_limit(120s)
  command = each(commands)
  tab = open_tab("/")
  if command.id is :hint | :fill_singles {
    for _ in 0..6 { press_all(tab, "? enter") }
  }

  tab.click(tile(0, 1))
  tab.press("b")
  expect tab.is_disabled(match command.id {
    :hint => "Hint"
    :fill_singles => "Fill singles"
    :undo => "Undo"
    :redo => "Redo"
  })

  before = (tab.screen(), selected(tab))
  tab.press(command.keys.replace("mod", "control"))
  expect (tab.screen(), selected(tab)) == before
}

test "the arrows work before anything has been clicked, and after a lift" {
  tab = open_tab("/")
  tab.press("up")
  expect selected(tab) == "tile-1-1"
  press_all(tab, "b u s k enter")
  tab.click(tile(1, 1))
  tab.click("Lift")
  tab.press("up")
  expect selected(tab) == "tile-0-1"
}

test "Escape clears the letters, Delete lifts a word, and Undo and Redo have keys" {
  tab = open_tab("/")
  tab.click(tile(2, 1))
  press_all(tab, "b a")
  expect tab.value("Word") == "BA"
  tab.press("escape")
  expect tab.value("Word") == ""
  press_all(tab, "b a s k enter")
  tab.click(tile(2, 1))
  tab.press("delete")
  expect mark(tab, 2, 1) == "1 word fits"
  tab.press("control+z")
  expect mark(tab, 2, 1) == "BASK"
  tab.press("control+shift+z")
  expect mark(tab, 2, 1) == "1 word fits"
}

test "Ctrl+Z belongs to the word field, until Escape goes back to the floor" {
  tab = open_tab("/")
  tab.click("Word")
  tab.type("Word", "BASK")
  press_all(tab, "enter control+z")
  expect mark(tab, 2, 1) == "BASK"
  tab.press("escape")
  expect tab.is_focused(tile(1, 1))
  tab.press("control+z")
  expect mark(tab, 2, 1) == "1 word fits"
}

test "README.md's example finishes the Doorstep from the keyboard" {
  set_time_limit(120s)
  tab = open_tab("/")
  for word in ["bask", "busk", "bask", "back", "buck", "dusk"] {
    for letter in word.chars { tab.press("{letter}") }
    tab.press("enter")
  }

  expect shown(tab) == "BACK | BUCK | DUCK | BASK | BUSK | DUSK | BASS | BASK | BUSK"
  expect tab.is_visible("Fins into wings!") and award(tab) == "Silver, 0 hints"
}
