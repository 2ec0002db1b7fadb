import test_tabs { css, open_tab, wait }
import ./helpers {
  album_key, award, cards, enter, fill, finish_a, finish_b, flip_offer, gold, hint_at, medals,
  open_with, pantry_finish, rooms_key, standing, unheard_by, verdict,
}

with test_tabs

const save_before_medals = """
  \{
    "last_room": "doorstep",
    "floors": \{
      "doorstep": ["BACK BUCK DUCK", "BASK BUSK DUSK", "BASS BASK BUSK"],
      "pantry": [". HARD . HAWK", ". YARD HARD .", "CARP . . ."],
      "porch": ["TORT . . ROOK", ". . . .", ". . SOOT .", "SOLE . . FORT"]
    \},
    "courtyard_plan": [],
    "shows_words": true
  \}
  """

test "a save from before medals keeps its work, and its finish enters the album below every other" {
  set_time_limit(120s)
  tab = open_with(rooms_key, save_before_medals)
  expect award(tab) == "Bronze, help not recorded" and verdict(tab) == "The album kept this finish."
  enter(tab, "pantry")
  expect tab.texts(css("#tile-1-1 .word")) == ["YARD"]
  expect standing(tab) == "Bronze in reach, help not recorded"
  enter(tab, "porch")
  expect standing(tab) == gold
  enter(tab, "doorstep")
  tab.click("Start over")
  for column in 0..2 { hint_at(tab, 0, column) }
  hint_at(tab, 1, 0)
  fill(tab, finish_b)
  expect award(tab) == "Bronze, 3 hints" and verdict(tab) == "The album kept this finish."
}

test "a tab from before medals adds to the album, and takes nothing from it" {
  set_time_limit(120s)
  tab = open_tab("/")
  enter(tab, "pantry")
  fill(tab, pantry_finish)
  tab.store(:local, rooms_key, save_before_medals, is_heard: each(false, true))
  wait(1s)
  tab.click("Start over")
  tab.store(:local, rooms_key, "not even JSON")
  tab.reload()
  expect medals(tab) == ["doorstep Bronze", "pantry Silver"]
}

test "a finish in a tab that hasn't heard of another's loses no floor, and no better medal" {
  set_time_limit(120s)
  tab = open_tab("/")
  enter(tab, "pantry")
  enter(tab, "doorstep")
  fill(tab, ["BACK BUCK", "BASK BUSK DUSK"])
  before = tab.stored(:local, rooms_key)
  unheard_by(tab, other => {
    flip_offer(other)
    other.click("Start over")
    fill(other, finish_b)
    enter(other, "pantry")
    fill(other, pantry_finish)
  })

  // With the rooms put back, only the album shows what the other tab did.
  tab.store(:local, rooms_key, before, is_heard: false)
  fill(tab, finish_a)
  expect award(tab) == "Silver, 0 hints"
  tab.reload()
  expect medals(tab) == ["doorstep Gold", "pantry Gold"]
}

test "a finish that storage had no room for is saved once it has" {
  tab = open_tab("/")
  tab.set_storage_full(true)
  fill(tab, finish_a)
  expect medals(tab) == ["doorstep Silver"]
  tab.set_storage_full(false)
  tab.click("Start over")
  tab.reload()
  expect medals(tab) == ["doorstep Silver"] and tab.is_visible("0 of 6 laid")
}

test "an album that isn't JSON starts again from the floors that are lying finished" {
  set_time_limit(120s)
  tab = open_tab("/")
  fill(tab, finish_a)
  tab.click("Start over")
  enter(tab, "pantry")
  fill(tab, pantry_finish)
  wait(5s)
  tab.close()
  reopened = open_with(album_key, `{`)
  wait(1s)
  expect reopened.texts(css("#notices *")).join("") == ""
  reopened.click("Album")
  expect cards(reopened) == ["The Pantry | CARP to HAWK | Silver, 0 hints | 10 different words"]
  expect reopened.texts(css(".blank:first-child > *")) == ["The Doorstep", "Not finished yet"]
}
