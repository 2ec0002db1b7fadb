// A killed browser comes back with its texts as they were at some earlier moment.
import random
import test_tabs { BrowserTab, css, open_tab }
import ./helpers {
  award, enter, fill, finish_a, flip_offer, kill, medals, shown, standing, stored_texts, verdict,
}

with test_tabs

type Step = finish | singles | hint | flip | start_over | undo | cut | leave

fn make(tab: BrowserTab, step: Step) {
  match step {
    :finish => {
      enter(tab, "doorstep")
      make(tab, :start_over)
      fill(tab, finish_a)
    }
    :singles => tab.press("!")
    :hint => tab.press("?")
    :flip => flip_offer(tab)
    :start_over => if tab.is_enabled("Start over") { tab.click("Start over") }
    :undo => if tab.is_enabled("Undo") { tab.click("Undo") }
    :cut => {
      enter(tab, "courtyard")
      tab.click("Small")
    }
    :leave => enter(tab, "pantry")
  }
}

fn room_shown(tab: BrowserTab) -> Text {
  "{tab.texts(css(".progress h2"))[0]}: {shown(tab)} {standing(tab)} {award(tab)} {verdict(tab)}"
}

fn all_work(tab: BrowserTab) -> List<Text> {
  var work = medals(tab) + ["switch {tab.is_checked("Show the words that fit")}"]
  for room in ["doorstep", "pantry", "courtyard"] {
    enter(tab, room)
    work.push(room_shown(tab))
  }

  work
}

test "whatever was played, and wherever the disk stopped, a kill changes nothing" {
  set_time_limit(120s)
  tab = open_tab("/")
  var rng = random.new(each(1, 2, 3)), steps = Step.all[..] + [Step.flip]
  rng.shuffle(edit steps)
  var disks = List<Map<Text, Text?>>()
  for step in steps {
    disks.push(stored_texts(tab))
    make(tab, step)
  }

  (work, showing) = (all_work(tab), room_shown(tab))
  reopened = kill(tab, disks[rng.below(disks.size)])
  expect room_shown(reopened) == showing and all_work(reopened) == work
}
