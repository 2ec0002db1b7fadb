// "Show the words that fit", the switch that all tabs share. It can use an attempt's offer, and so
// cost gold, in three ways. Each is decided here, by a function that returns whether it does.
import ./attempt { Attempt }
import ./presence
import ./saves

data Setting { is_on: Bool, turned_on_at: Moment? }

var setting = saved_setting()
pub live is_on = @setting.is_on

fn saved_setting() -> Setting {
  Setting { is_on: saves.saved.shows_words, turned_on_at: saves.saved.turned_on_at }
}

pub fn turn(is_on: Bool) {
  saves.keep_switch(is_on)
  take_from_save()
}

pub fn take_from_save() { @setting = saved_setting() }

// A word is laid with the switch on. `was_on` is how the player saw it, since the word may have
// come from an offer that another tab has since turned off.
pub fn charges_for_word(was_on: Bool) -> Bool { was_on or @is_on }

// It's turned on over an unfinished floor. An attempt is only charged once.
pub fn charges_for_turning_on(attempt: Attempt) -> Bool {
  not attempt.puzzle.floor.is_complete() and not attempt.help.used_offer
}

// Another tab has turned it on. That's the same as turning it on here, so long as this page was on
// screen at the time, and `attempt` is the one that it `was_showing`. Ask before `take_from_save`.
pub fn charges_for_other_tab(attempt: Attempt, was_showing: Bool) -> Bool {
  turned_on_at = saved_setting().turned_on_since(@setting, Clock.now()) else return false
  was_showing and presence.has_shown_since(turned_on_at) and charges_for_turning_on(attempt)
}

// When it was last turned on, if that's news to a tab that had it as `earlier`. It may be off again
// by now. The page from before backups doesn't say when, so then it's taken to be `now`.
fn Setting.turned_on_since(self, earlier: Setting, now: Moment) -> Moment? {
  if @turned_on_at is not none and @turned_on_at != earlier.turned_on_at { return @turned_on_at }
  if @is_on and not earlier.is_on { now } else { none }
}
