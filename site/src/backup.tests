// A killed browser comes back with its texts as they were at some earlier moment.
import random
import test_tabs { BrowserTab, css, open_blank_tab, open_tab, wait }
import ./helpers {
  album_key, award, enter, fill, finish_a, flip_offer, gold, kill, lay, mark, medals, rooms_key,
  shown, silver, standing, stored_texts, unaided_tab, verdict,
}

with test_tabs

type Step = finish | singles | hint | flip | start_over | undo | cut | leave

fn make(tab: BrowserTab, step: Step) {
  match step {
    :finish => {
      enter(tab, "doorstep")
      make(tab, :start_over)
      fill(tab, finish_a)
    }
    :singles => tab.press("!")
    :hint => tab.press("?")
    :flip => flip_offer(tab)
    :start_over => if tab.is_enabled("Start over") { tab.click("Start over") }
    :undo => if tab.is_enabled("Undo") { tab.click("Undo") }
    :cut => {
      enter(tab, "courtyard")
      tab.click("Small")
    }
    :leave => enter(tab, "pantry")
  }
}

fn room_shown(tab: BrowserTab) -> Text {
  "{tab.texts(css(".progress h2"))[0]}: {shown(tab)} {standing(tab)} {award(tab)} {verdict(tab)}"
}

fn all_work(tab: BrowserTab) -> List<Text> {
  var work = medals(tab) + ["switch {tab.is_checked("Show the words that fit")}"]
  for room in ["doorstep", "pantry", "courtyard"] {
    enter(tab, room)
    work.push(room_shown(tab))
  }

  work
}

test "whatever was played, and wherever the disk stopped, a kill changes nothing" {
  set_time_limit(120s)
  tab = open_tab("/")
  var rng = random.new(each(1, 2, 3)), steps = Step.all[..] + [Step.flip]
  rng.shuffle(edit steps)
  var disks = List<Map<Text, Text?>>()
  for step in steps {
    disks.push(stored_texts(tab))
    make(tab, step)
  }

  (work, showing) = (all_work(tab), room_shown(tab))
  reopened = kill(tab, disks[rng.below(disks.size)])
  expect room_shown(reopened) == showing and all_work(reopened) == work
}

test "a switch that comes back on after a kill costs nothing" {
  set_time_limit(120s)
  tab = unaided_tab()
  lay(tab, 0, 0, "back")
  on_disk = stored_texts(tab)
  enter(tab, "pantry")
  flip_offer(tab)
  enter(tab, "doorstep")
  reopened = kill(tab, on_disk)
  expect reopened.is_checked("Show the words that fit")
  expect standing(reopened) == gold
}

test "the help that another window's switch cost survives a kill" {
  set_time_limit(120s)
  (first, second) = (open_tab("/"), open_tab("/"))
  flip_offer(first)
  enter(second, "pantry")
  on_disk = stored_texts(first)
  flip_offer(first)
  wait(1s)
  second.close()
  reopened = kill(first, on_disk)
  expect reopened.is_visible("The Pantry") and standing(reopened) == silver
}

test "a save that's newer than the backup is left alone" {
  set_time_limit(120s)
  tab = open_tab("/")
  lay(tab, 0, 0, "back")
  wait(5s)
  backed_up = tab.stored_file(backup_key) else panic("there's a backup")
  lay(tab, 0, 1, "buck")
  wait(5s)
  tab.store_file(backup_key, each(backed_up.body, List<u8>()))
  tab.reload()
  wait(1s)
  expect tab.is_visible("2 of 6 laid")
}

const rooms_before_backups =
  `{"last_room":"pantry","floors":{"doorstep":["BACK BUCK DUCK","BASK BUSK DUSK","BASS BASK BUSK"],`
    + `"pantry":[". HARD . HAWK",". YARD HARD .","CARP . . ."]},"courtyard_plan":[],`
    + `"shows_words":true,"attempts":{`
    + `"doorstep":{"id":"","help":{"hints":0,"used_offer":true,"is_recorded":true}},`
    + `"pantry":{"id":"","help":{"hints":1,"used_offer":true,"is_recorded":true}}}}`

const album_before_backups =
  `{"entries":{"doorstep":{"plan":[],"floor":["BACK BUCK DUCK","BASK BUSK DUSK","BASS BASK BUSK"],`
    + `"help":{"hints":0,"used_offer":true,"is_recorded":true}}}}`

test "a save from before backups opens whole, and what's played on it survives a kill" {
  set_time_limit(120s)
  tab = open_blank_tab()
  tab.store(:local, rooms_key, rooms_before_backups)
  tab.store(:local, album_key, album_before_backups)
  on_disk = stored_texts(tab)
  tab.visit("/")
  wait(1s)
  expect tab.is_visible("The Pantry") and tab.texts(css("#tile-1-1 .word")) == ["YARD"]
  expect standing(tab) == "Bronze in reach, 1 hint"
  tab.click("Album")
  expect tab.texts(css(".open b, .page-card .award")) == ["The Doorstep", "Silver, 0 hints"]
  tab.click("Close")
  lay(tab, 2, 1, "card")
  expect kill(tab, on_disk).is_visible("2 of 8 laid")
}

test "what's played after one kill survives another" {
  set_time_limit(120s)
  tab = unaided_tab()
  on_disk = stored_texts(tab)
  wait(10s)
  lay(tab, 0, 0, "back")
  second = kill(tab, on_disk)
  expect mark(second, 0, 0) == "BACK"
  lay(second, 0, 1, "buck")
  second.click("Hint")
  third = kill(second, on_disk)
  expect mark(third, 0, 0) == "BACK" and mark(third, 0, 1) == "BUCK"
  expect standing(third) == "Bronze in reach, 1 hint"
}
