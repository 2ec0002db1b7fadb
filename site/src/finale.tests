import test_tabs { BrowserTab, css, open_tab, wait }
import ./album { Album }
import ./helpers {
  album_key, all_bird, all_fish, award, enter, fill, finish_a, finish_b, finish_c, flip_offer,
  ground, half_bird, lay, medals, pantry_finish, quarter_bird, three_quarters_bird, tile,
  unaided_tab, verdict,
}

with test_tabs

test "the last tile finishes the floor, and leads on to the next room" {
  tab = open_tab("/")
  fill(tab, finish_a[..2])
  expect tab.is_visible("5 of 6 laid") and not tab.is_visible("Fins into wings!")
  fill(tab, finish_a)
  expect tab.is_visible("Fins into wings!") and tab.is_disabled("Hint")
  expect tab.texts(css(".finale p")) == ["BASS became DUCK across 9 tiles, in 7 different words."]
  tab.click("On to The Pantry")
  expect tab.is_visible("CARP to HAWK") and not tab.is_visible("Fins into wings!")
  tab.click("Floors")
  expect tab.texts(css("#room-doorstep .tally")) == ["Finished"]
}

test "lifting a tile reopens a finished floor" {
  tab = open_tab("/")
  fill(tab, finish_a)
  tab.click("Lift")
  expect not tab.is_visible("Fins into wings!") and tab.is_visible("5 of 6 laid")
}

// On this floor each word is as far from each end as its tile is, so the creatures are 0, 25, 50,
// 75 and 100 percent bird along the diagonals.
test "a finished floor turns fins into wings" {
  tab = open_tab("/")
  fill(tab, finish_a)
  grounds = [all_fish, quarter_bird, half_bird, three_quarters_bird, all_bird]
  wing_tips = ["47.0 44.0", "38.2 33.4", "29.4 22.8", "20.5 12.2", "17.0 8.0"]
  for row in 0..3 {
    for column in 0..3 {
      (id, steps) = ("#tile-{row}-{column}", 2 - row + column)
      expect ground(tab, id) == grounds[steps]
      wing = tab.attribute(css("{id} .near-wing path:first-child"), "d") else ""
      expect wing.words().list()[6..8].join(" ") == wing_tips[steps]
    }
  }
}

const kept = "The album kept this finish."

test "a finish after a lift can replace the first, and outlasts Start over and a reload" {
  tab = unaided_tab()
  fill(tab, finish_b)
  expect award(tab) == "Gold, 0 hints" and verdict(tab) == kept
  expect tab.has_text(css(".finale p"), "in 6 different words")
  tab.click(tile(1, 2))
  tab.click("Lift")
  fill(tab, finish_a)
  expect award(tab) == "Gold, 0 hints" and verdict(tab) == kept
  for _ in 0..2 { tab.click("Undo") }
  expect verdict(tab)
    == "Not kept. The album has a better finish: gold, 0 hints, 7 different words."
  tab.click("Start over")
  tab.reload()
  expect tab.is_visible("0 of 6 laid") and medals(tab) == ["doorstep Gold"]
}

test "a finish says when the album keeps an equal or a better one" {
  set_time_limit(120s)
  tab = open_tab("/")
  fill(tab, finish_b)
  expect award(tab) == "Silver, 0 hints" and verdict(tab) == kept
  tab.click("Start over")
  fill(tab, finish_c)
  expect award(tab) == "Silver, 0 hints"
  expect verdict(tab)
    == "Not kept. The album has an equal finish: silver, 0 hints, 6 different words."
  tab.click("Start over")
  tab.click("Hint")
  fill(tab, finish_a)
  expect award(tab) == "Bronze, 1 hint" and medals(tab) == ["doorstep Silver"]
  expect verdict(tab)
    == "Not kept. The album has a better finish: silver, 0 hints, 6 different words."
  tab.click("Start over")
  flip_offer(tab)
  fill(tab, finish_c)
  expect award(tab) == "Gold, 0 hints" and verdict(tab) == kept
}

const unsaved = "This finish couldn't be saved on this device."

test "a finish isn't said to be kept until storage has had room for it" {
  set_time_limit(120s)
  tab = unaided_tab()
  fill(tab, finish_a[..2])
  tab.set_storage_full(true)
  lay(tab, 2, 1, "bask")
  expect award(tab) == "Gold, 0 hints" and verdict(tab) == unsaved and tab.is_visible("Dismiss")
  tab.set_storage_full(false)
  tab.click("Undo")
  tab.click("Redo")
  expect verdict(tab) == kept
  tab.click("Start over")
  tab.reload()
  expect medals(tab) == ["doorstep Gold"]
}

// What happens between finishing the Doorstep and finishing the Pantry.
type Interlude = nothing | room_is_made | storage_fills | other_tab_finishes

// The line on a floor that's lying finished has to agree with what a reload would find.
fn expect_true_verdict(tab: BrowserTab, room: Str) {
  stored = Album.read(tab.stored(:local, album_key) else "")
  expect verdict(tab) == if stored?.best(room) is none { unsaved } else { kept }
}

test "each finish says that it's kept just when it's stored, whenever storage is full" {
  set_time_limit(120s)
  (is_full, interlude) = each(
    (true, Interlude.nothing),
    (true, Interlude.room_is_made),
    (false, Interlude.storage_fills),
    (true, Interlude.other_tab_finishes),
  )

  tab = open_tab("/")
  tab.set_storage_full(is_full)
  fill(tab, finish_a)
  expect_true_verdict(tab, "doorstep")
  tab.set_storage_full(interlude is :nothing | :storage_fills)
  if interlude == :other_tab_finishes {
    other = open_tab("/")
    fill(other, finish_a)
    wait(1s)
    expect_true_verdict(tab, "doorstep")
  }

  enter(tab, "pantry")
  fill(tab, pantry_finish)
  expect_true_verdict(tab, "pantry")
  enter(tab, "doorstep")
  expect_true_verdict(tab, "doorstep")

  // Once there's room, any move saves them both.
  tab.set_storage_full(false)
  tab.click("Start over")
  tab.reload()
  expect medals(tab) == ["doorstep Silver", "pantry Silver"]
}

test "a better finish that couldn't be saved isn't taken for the one that was" {
  set_time_limit(120s)
  tab = open_tab("/")
  fill(tab, finish_a)
  tab.click("Start over")
  flip_offer(tab)
  tab.set_storage_full(true)
  fill(tab, finish_a)
  expect award(tab) == "Gold, 0 hints" and verdict(tab) == unsaved
  tab.click("Start over")
  fill(tab, finish_b)
  expect verdict(tab)
    == "Not kept. The album has a better finish: gold, 0 hints, 7 different words."
}

test "the finish leads on to the first room that's unfinished, even an earlier one" {
  set_time_limit(120s)
  tab = open_tab("/")
  enter(tab, "pantry")
  fill(tab, pantry_finish)
  expect tab.texts(css(".finale button")) == ["On to The Doorstep"]
  tab.click("On to The Doorstep")
  fill(tab, finish_a)
  expect tab.texts(css(".finale button")) == ["On to The Porch"]
}

test "the ninth finish leads on to the courtyard, and a finish there leads nowhere" {
  set_time_limit(480s)
  tab = open_tab("/")
  for room in Room.all[..9] {
    enter(tab, room.name)
    fill(tab, room.puzzle().answer.write())
  }

  expect tab.is_visible("The Great Hall")
  expect tab.texts(css(".finale button")) == ["On to The Courtyard"]
  tab.click("On to The Courtyard")
  fill(tab, Room.courtyard.puzzle().answer.write())
  expect tab.is_visible("Fins into wings!") and tab.count(css(".finale button")) == 0
}
