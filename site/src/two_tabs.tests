// How a tab follows another's floor and help, whether or not it hears of them at once.
import json
import test_tabs { BrowserTab, css, open_tab, wait }
import ./helpers {
  award, enter, fill, finish_a, flip_offer, gold, lay, rooms_key, selected, shown, standing, tile,
  unaided_tab, unheard_by,
}

with test_tabs

test "two tabs share a floor, and neither can undo the other's work" {
  (first, second) = (open_tab("/"), open_tab("/"))
  lay(first, 2, 1, "bask")
  lay(second, 1, 2, "dusk")
  wait(1s)
  expect first.texts(css(".tile .word")) == ["DUCK", "DUSK", "BASS", "BASK", "BUSK"]
  expect shown(first) == shown(second) and first.is_disabled("Undo")
}

test "two tabs in different rooms leave each other alone" {
  (first, second) = (open_tab("/"), open_tab("/"))
  enter(second, "pantry")
  lay(first, 2, 1, "bask")
  lay(second, 2, 1, "card")
  wait(1s)
  expect first.is_visible("1 of 6 laid") and first.is_enabled("Undo")
  enter(second, "doorstep")
  expect shown(second) == shown(first)
}

test "a tab follows when another cuts a new floor in the courtyard, and can play on it" {
  set_time_limit(120s)
  (first, second) = (open_tab("/"), open_tab("/"))
  enter(first, "courtyard")
  enter(second, "courtyard")
  lay(first, 3, 1, "sham")
  wait(1s)
  second.click(each("Small", "Large"))
  cut = shown(second)
  wait(1s)
  expect shown(first) == cut and not first.is_visible("SHAD to TEAL")
  expect first.is_disabled("Undo") and selected(first) == selected(second)

  first.click("Hint")
  first.press("enter")
  wait(1s)
  expect shown(first) != cut and shown(second) == shown(first)
}

test "a tab follows a new plan, even if the same words are down" {
  tab = open_tab("/")
  enter(tab, "courtyard")
  lay(tab, 3, 1, "sham")
  plan =
    `["SEAT sear tear TEAL", "scat SCAR sear seal", "scad scam seam SEAS", "SHAD SHAM spam spas"]`
  tab.store(:local, rooms_key, `{"courtyard_plan": ` + plan + "}")
  wait(1s)
  expect tab.texts(css(".tile.fixed .word")) == ["SEAT", "TEAL", "SCAR", "SEAS", "SHAD", "SHAM"]
}

test "a tab that hasn't heard of another's word doesn't save over it" {
  tab = open_tab("/")
  unheard = `{"floors": {"doorstep": [". . DUCK", ". . DUSK", "BASS . BUSK"]}}`
  tab.store(:local, rooms_key, unheard, is_heard: false)
  lay(tab, 2, 1, "bask")
  expect tab.texts(css(".complaint")) == ["Another tab had changed this floor, so try that again."]
  tab.reload()
  expect tab.texts(css("#tile-1-2 .word")) == ["DUSK"]
}

// Everything on the page that saves. A word has to be selected, with a move to undo and one to
// redo.
type Move = lay | fill_singles | lift | start_over | cut | undo | redo | enter | hide_words

fn make(tab: BrowserTab, move: Move) {
  match move {
    :lay => lay(tab, 3, 1, "sham")
    :fill_singles => tab.click("Fill singles")
    :lift => tab.click("Lift")
    :start_over => tab.click("Start over")
    :cut => tab.click("Small")
    :undo => tab.click("Undo")
    :redo => tab.click("Redo")
    :enter => enter(tab, "doorstep")
    :hide_words => flip_offer(tab)
  }
}

// The other tab's word is one that this tab never lays.
test "whatever a tab does before it hears of another's word, that word and the screen are saved" {
  set_time_limit(120s)
  tab = open_tab("/")
  enter(tab, "courtyard")
  lay(tab, 2, 0, "scad")
  lay(tab, 1, 0, "scat")
  tab.click("Undo")
  tab.click(tile(2, 0))

  (room, rows, word) = each(
    ("courtyard", `"SEAT . TEAR TEAL", ". SCAR . .", "SCAD . . SEAS", "SHAD . . ."`, "TEAR"),
    ("doorstep", `". . DUCK", ". . DUSK", "BASS . BUSK"`, "DUSK"),
  )

  var save = json.parse(tab.stored(:local, rooms_key) else "").tree()
  expect save.put_at(["floors", room], json.parse("[{rows}]").tree())
  tab.store(:local, rooms_key, save.json(), is_heard: false)
  (move, before) = (each(Move.all), shown(tab))
  make(tab, move)
  screen = shown(tab)

  // A save in another room is no reason to refuse the move.
  if room == "doorstep" { expect (screen == before) == (move == :hide_words) }
  tab.reload()
  expect shown(tab) == screen
  enter(tab, room)
  expect tab.texts(css(".tile .word")).has(word)
}

test "another tab's hint counts here, and costs neither the typed letters nor Undo" {
  (first, second) = (unaided_tab(), open_tab("/"))
  lay(second, 2, 1, "bask")
  second.click(tile(0, 0))
  second.type("Word", "ba")
  first.click("Hint")
  wait(1s)
  expect standing(second) == "Bronze in reach, 1 hint"
  expect selected(second) == "tile-0-0" and second.value("Word") == "BA"
  second.click("Undo")
  wait(1s)
  expect standing(first) == "Bronze in reach, 1 hint" and first.is_visible("0 of 6 laid")
}

test "whatever a tab does before it hears of another's hint, the hint still counts" {
  set_time_limit(120s)
  tab = unaided_tab()
  lay(tab, 2, 1, "bask")
  unheard_by(tab, other => other.click("Hint"))
  step = each("Hint", "Undo", "Show the words that fit", "Start over")
  tab.click(step)
  if step == "Start over" { tab.click("Undo") }
  tab.reload()
  expect standing(tab) == "Bronze in reach, {if step == "Hint" { "2 hints" } else { "1 hint" }}"
}

test "a tab that missed a new attempt doesn't bring the old one's help into it" {
  set_time_limit(120s)
  tab = unaided_tab()
  tab.click("Hint")
  unheard_by(tab, other => other.click("Start over"))
  tab.click(each("Lay", "Hint"))
  expect tab.is_visible("Another tab had changed this floor, so try that again.")
  expect standing(tab) == gold and tab.is_visible("0 of 6 laid")
}

test "a finish shows another tab's hint, whether or not it was heard of" {
  set_time_limit(120s)
  (first, second) = (open_tab("/"), open_tab("/"))
  flip_offer(first)
  wait(1s)
  if each(false, true) { first.click("Hint") } else { unheard_by(second, it => it.click("Hint")) }
  fill(second, finish_a)
  wait(1s)
  expect award(first) == "Bronze, 1 hint" and award(second) == "Bronze, 1 hint"
}
