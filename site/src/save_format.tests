import test_tabs { BrowserTab, css, open_tab }
import ./helpers { enter, gold, lay, open_with, rooms_key, standing, tile }

with test_tabs

test "a saved floor that breaks a rule is dropped, and the other rooms are kept" {
  set_time_limit(120s)
  damaged = each(
    `[". . DUCK", ". . .", "BASS WREN BUSK"]`,
    `[". . DUCK", ". . .", "PASS . BUSK"]`,
    `[". DUCK", "BASS ."]`,
    `[]`,
  )

  pantry = `[". HARD . HAWK", ". . HARD .", "CARP CARD . ."]`
  tab = open_tab("/")
  tab.store(
    :local,
    rooms_key,
    `{"floors": {"doorstep": ` + damaged + `, "pantry": ` + pantry + "}}",
  )
  tab.reload()
  expect tab.texts(css(".tile .word")) == ["DUCK", "BASS", "BUSK"]
  enter(tab, "pantry")
  expect tab.is_visible("1 of 8 laid")
}

test "a damaged plan gives way to the courtyard's first floor, and the other rooms are kept" {
  set_time_limit(120s)
  damaged = each(
    `["back buck DUCK", "bask wren dusk", "BASS bask busk"]`,
    `["back buck DUCK", "bask . dusk", "BASS bask busk"]`,
    `["back buck LUCK", "bask busk buck", "BASS bask busk"]`,
    `["back buck DUCK", "bask", "BASS bask busk"]`,
    `[]`,
  )

  floors = `{"courtyard": [". . DUCK", ". . .", "BASS BASK ."], "doorstep": [". . DUCK", ". . .", "BASS BASK BUSK"]}`
  tab = open_tab("/")
  tab.store(
    :local,
    rooms_key,
    `{"last_room": "courtyard", "floors": ` + floors + `, "courtyard_plan": ` + damaged + "}",
  )
  tab.reload()
  expect tab.texts(css(".progress h2")) == ["The Courtyard"]
  expect tab.texts(css(".tile .word")) == ["SEAT", "TEAL", "SCAR", "SEAS", "SHAD"]
  enter(tab, "doorstep")
  expect tab.is_visible("1 of 6 laid")
}

test "a saved floor that isn't even rows of words doesn't cost another room its work" {
  floors = `{"doorstep": [". . DUCK", ". . .", "BASS BASK BUSK"], "pantry": 7}`
  tab = open_with(rooms_key, `{"floors": ` + floors + "}")
  expect tab.texts(css(".progress span")) == ["BASS to DUCK", "1 of 6 laid"]
}

const worked = """
  \{
    "last_room": "pantry",
    "floors": \{
      "doorstep": [". . DUCK", ". . .", "BASS BASK BUSK"],
      "pantry": [". HARD . HAWK", ". . HARD .", "CARP CARD . ."]
    \},
    "courtyard_plan": ["back buck DUCK", "bask busk dusk", "BASS bask busk"],
    "shows_words": false
  \}
  """

test "salvaging misses no part of a save" (saved: Saved) {
  expect salvage(json.encode(saved)) == saved
}

// Each of the save's parts, by its path, and whether the page has it.
fn parts_kept(tab: BrowserTab) -> List<(Text, Bool)> {
  is_in_pantry = tab.texts(css(".progress h2")) == ["The Pantry"]
  is_hiding = not tab.is_checked("Show the words that fit")
  tab.click("Floors")
  [doorstep, pantry, .., courtyard] = tab.texts(css(".tally")) else panic("there are ten rooms")
  [
    ("last_room", is_in_pantry),
    ("shows_words", is_hiding),
    ("floors.doorstep", doorstep == "1 of 6 laid"),
    ("floors.pantry", pantry == "1 of 8 laid"),
    ("courtyard_plan", courtyard.ends_with("of 7 laid")),
  ]
}

test "a value of any type in any part of the save costs only that part, even after the next move" {
  set_time_limit(120s)
  part = each("last_room", "shows_words", "floors", "floors.doorstep", "courtyard_plan")
  var save = json.parse(worked).tree()
  expect save.put_at(part.split('.').list(), json.parse(each("7", `[null]`, `{"a": {}}`)).tree())
  tab = open_with(rooms_key, save.json())

  // Lifting nothing saves, and changes no floor.
  tab.press("backspace")
  tab.reload()
  for (path, is_kept) in parts_kept(tab) { expect is_kept == not path.starts_with(part) }
}

test "a save that can't be read, or names no room, opens at the Doorstep and is saved over" {
  tab = open_tab("/")
  tab.store(:local, rooms_key, each(`{"floors": {"doors`, `{"last_room": "attic"}`))
  tab.reload()
  expect tab.is_visible("BASS to DUCK") and tab.is_visible("0 of 6 laid")
  lay(tab, 2, 1, "bask")
  tab.reload()
  expect tab.is_visible("1 of 6 laid")
}

test "a word that's down with no sound record of its help earns bronze, even once it's lifted" {
  set_time_limit(120s)
  damaged = each(
    `null`,
    `{}`,
    `{"id": "a", "help": {"used_offer": false, "is_recorded": true}}`,
    `{"id": "a", "help": {"hints": -1, "used_offer": false, "is_recorded": true}}`,
    `{"id": "a", "help": {"hints": 0, "used_offer": null, "is_recorded": true}}`,
  )

  sound = `{"id": "b", "help": {"hints": 3, "used_offer": false, "is_recorded": true}}`
  var save = json.parse(worked).tree()
  attempts = json.parse(`{"pantry": ` + damaged + `, "doorstep": ` + sound + "}").tree()
  expect save.put("attempts", attempts)
  tab = open_with(rooms_key, save.json())
  tab.click(tile(2, 1))
  tab.click("Lift")
  tab.click("Hint")
  tab.reload()
  expect standing(tab) == "Bronze in reach, help not recorded" and tab.is_visible("0 of 8 laid")
  tab.click("Start over")
  expect standing(tab) == gold
  enter(tab, "doorstep")
  expect standing(tab) == "Bronze in reach, 3 hints" and tab.is_visible("1 of 6 laid")
}
