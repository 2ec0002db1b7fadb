import json
import test_tabs { BrowserTab, css, open_tab, wait }
import ./album { album_of, solved }
import ./helpers {
  album_key, all_bird, all_fish, cards, enter, fill, finish_a, gold, ground, lay, open_with,
  pantry_finish, rooms_key, shown, silver, standing, unheard_by,
}
import ./medals { Help, no_help, unrecorded }
import ./puzzle { Puzzle }

with test_tabs

fn tab_with(finishes: [Finish]) -> BrowserTab {
  open_with(album_key, json.encode(album_of(finishes)))
}

fn card(name: Str) -> Text { css(".page-card[aria-label*='{name}'] .open") }

test "an empty album has a blank place for each of the nine rooms" {
  tab = open_tab("/")
  tab.click("Album")
  expect tab.texts(css(".blank b")) == Room.all[..9].map(room => Text(room.title))
  expect cards(tab).is_empty() and tab.is_visible("Every floor that you finish there is kept.")
  expect tab.stored_keys(:local).is_empty()
}

test "the rooms come in order, and then the courtyard's floors from the last one added" {
  tab = tab_with([
    solved(:courtyard, Room.courtyard.puzzle(), Help { ..no_help, used_offer: true }),
    solved(:porch, Room.porch.puzzle(), unrecorded),
    solved(:courtyard, Room.pantry.puzzle(), Help { ..no_help, hints: 2 }),
    solved(:doorstep, Room.doorstep.puzzle(), no_help),
  ])

  tab.click("Album")
  expect cards(tab) == [
    "The Doorstep | BASS to DUCK | Gold, 0 hints | 7 different words",
    "The Porch | SOLE to ROOK | Bronze, help not recorded | 12 different words",
    "CARP to HAWK | 3 by 4 | Bronze, 2 hints | 10 different words",
    "SHAD to TEAL | 4 by 4 | Silver, 0 hints | 15 different words",
  ]
  expect tab.texts(css(".page-card:nth-child(2).blank b")) == ["The Pantry"]
  expect tab.count(css("[aria-label^='The Porch'] .picture")) == 16
}

test "an entry opens by keyboard to show its words and its own creatures, and nothing changes" {
  tab = tab_with([solved(:pantry, Room.pantry.puzzle(), no_help)])
  lay(tab, 2, 1, "bask")
  tab.type("Word", "bu")
  before = (tab.screen(), tab.stored(:local, rooms_key), tab.stored(:local, album_key))
  tab.press_in("Album", "enter")
  for key in ["tab", "enter", "?", "backspace", "x", "control+z"] { tab.press(key) }
  expect tab.texts(css(".plate .word")).join(" ") == pantry_finish.join(" ")
  expect tab.texts(css(".plate .fixed .word")) == ["HARD", "HAWK", "HARD", "CARP"]
  expect ground(tab, ".plate > :nth-child(9)") == all_fish
  expect ground(tab, ".plate > :nth-child(4)") == all_bird
  tab.press("escape")
  expect tab.is_focused(card("Pantry"))
  tab.press("escape")
  expect tab.is_focused("Album")
  expect (tab.screen(), tab.stored(:local, rooms_key), tab.stored(:local, album_key)) == before
}

test "each tab's album has the other's finishes, whether or not it heard of them" {
  set_time_limit(120s)
  (first, second) = (open_tab("/"), open_tab("/"))
  fill(second, finish_a)
  wait(1s)
  if each(false, true) {
    enter(first, "pantry")
    fill(first, pantry_finish)
  } else {
    unheard_by(first, other => {
      enter(other, "pantry")
      fill(other, pantry_finish)
    })
  }

  for tab in [first, second] {
    tab.click("Album")
    expect tab.texts(css(".open b")) == ["The Doorstep", "The Pantry"]
  }
}

test "an entry with a word changed leaves a blank place, and costs nothing else" {
  tab = tab_with([Room.doorstep, Room.pantry].map(room => solved(room, room.puzzle(), no_help)))
  tab.click("Hint")
  tab.press("enter")
  before = shown(tab)
  tab.store(
    :local,
    album_key,
    (tab.stored(:local, album_key) else "").replace("BACK BUCK", "FISH BUCK"),
  )
  tab.reload()
  expect shown(tab) == before and standing(tab) == "Bronze in reach, 1 hint"
  tab.click("Album")
  expect tab.texts(css(".blank:first-child b")) == ["The Doorstep"]
  expect cards(tab) == ["The Pantry | CARP to HAWK | Gold, 0 hints | 10 different words"]
}

test "the album and its largest floor fit a phone, with every word inside its tile" {
  tab = tab_with([solved(:great_hall, Room.great_hall.puzzle(), unrecorded)])
  tab.resize(each(320, 360), 740)
  expect not tab.overflows_horizontally(css("html"))
  tab.click("Album")
  expect not tab.overflows_horizontally(css("dialog, .page-card"))
  tab.click(card("Great Hall"))
  expect not tab.overflows_horizontally(css("dialog"))
  tiles = tab.bounding_boxes(css(".plate .tile"))
  for at, word in tab.bounding_boxes(css(".plate .word")) { expect word.width <= tiles[at].width }
}

test "of 200 floors only a few are drawn, and the keyboard and the wheel reach the rest" {
  set_time_limit(120s)

  // Each fixes a different choice of the first floor's tiles. The last one added has 200 hints.
  arrangement = Room.courtyard.puzzle().answer
  spots = arrangement.shape.spots()[4..12]
  tab = tab_with(List.filled_by(200, number => {
    kept = spots.filter(spot => (number >> (spot.row * 4 + spot.column - 4)) & 1 == 1)
    puzzle = Puzzle.cut(arrangement, kept) else panic("it's a room's arrangement")
    solved(:courtyard, puzzle, Help { ..no_help, hints: number + 1 })
  }))

  tab.click("Album")
  expect tab.is_visible("200 floors") and tab.count(css(".open")) <= 30
  for _ in 0..79 { tab.press("tab") }
  tab.press("enter")
  expect tab.texts(css(".caption .award")) == ["Bronze, 161 hints"]
  tab.press("escape")
  tab.scroll_by(css("dialog"), 0.0, 100_000.0)
  wait(1s)
  expect tab.texts(css(".page-card .award")).last() == "Bronze, 1 hint"
  expect tab.bounding_box("Close").y > 0.0
}

test "Play again sets out a courtyard floor, and one Undo brings back what the room had" {
  set_time_limit(120s)
  rows: List<Text> = [
    "SEAT SEAR TEAR TEAL",
    "SCAT SCAR SEAR SEAL",
    "SCAD SCAM SEAM SEAS",
    "SHAD SHAM SPAM SPAS",
  ]
  tab = open_tab("/")
  enter(tab, "courtyard")
  fresh = shown(tab)
  fill(tab, rows)
  tab.click("Large")
  tab.click("Hint")
  tab.press("enter")
  large = shown(tab)
  enter(tab, "porch")
  tab.click("Album")
  tab.click("Play again: The Courtyard, SHAD to TEAL")
  expect tab.texts(css(".progress :is(h2, span)"))
    == ["The Courtyard", "SHAD to TEAL", "0 of 11 laid"]
  expect shown(tab) == fresh and standing(tab) == gold
  tab.click("Undo")
  expect shown(tab) == large and standing(tab) == "Bronze in reach, 1 hint"
  expect tab.is_visible("1 of 26 laid") and tab.is_disabled("Undo")
  tab.click("Redo")
  fill(tab, rows)
  tab.click("Album")
  expect cards(tab) == ["SHAD to TEAL | 4 by 4 | Silver, 0 hints | 15 different words"]
}

test "Play again from an opened entry keeps this room's Undo, and leaves the keys working" {
  tab = tab_with([solved(:doorstep, Room.doorstep.puzzle(), no_help)])
  lay(tab, 2, 1, "bask")
  tab.click("Album")
  tab.click(card("Doorstep"))
  for key in ["tab", "enter"] { tab.press(key) }
  expect tab.count(css("dialog")) == 0 and tab.is_visible("0 of 6 laid")
  tab.press("control+z")
  expect tab.is_visible("1 of 6 laid") and standing(tab) == silver
  expect tab.is_enabled("Undo")
}

test "Undo after Play again brings back work that this tab hadn't heard of" {
  tab = tab_with([solved(:pantry, Room.pantry.puzzle(), no_help)])
  tab.click("Album")
  unheard_by(tab, other => {
    enter(other, "pantry")
    other.click("Hint")
    other.press("enter")
  })

  tab.click("Play again: The Pantry, CARP to HAWK")
  tab.click("Undo")
  expect tab.is_visible("1 of 8 laid") and standing(tab) == "Bronze in reach, 1 hint"
}
