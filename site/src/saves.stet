// The rooms' work and the switch, as they're kept in the browser.
import storage
import ./attempt { Attempt }
import ./offer_notes
import ./puzzle { Puzzle }
import ./rooms { Room }
import ./save_format { Saved }

pub const key = "fish-to-fowl"

live slot = storage.slot(key, Saved {}, from_text: Saved.read, on.outside_change: @has_news = true)

pub live saved = @slot.value
pub live has_failed = @slot.has_failed
pub live last_room = Room.from_name(@saved.last_room) else Room.doorstep

// Whether another tab's save has been found that the game hasn't yet taken in.
pub var has_news = false

pub fn take_news() -> Bool { replace(edit @has_news, false) }

pub fn read_again() { @slot.read_again() }

pub fn puzzle_in(room: Room) -> Puzzle { @saved.puzzle_in(room) }

pub fn first_unfinished_room() -> Room? {
  Room.all.first_where(room => not puzzle_in(room).floor.is_complete())
}

// An attempt's help is what the save has on record, and any offer that a window has noted.
pub fn attempt_in(room: Room) -> Attempt {
  var attempt = @saved.attempt_in(room)
  if offer_notes.has(room, attempt) { attempt.use_offer() }
  attempt
}

pub fn keep_move(room: Room, attempt: Attempt) {
  @slot.change(latest => latest.record_move(room, attempt))
}

pub fn keep_help(room: Room, attempt: Attempt) {
  @slot.change(latest => latest.record_help(room, attempt))
}

// Another window has shown this attempt the offer. If there's no room for a note, the slot at least
// remembers that, and says that it couldn't be saved.
pub fn keep_offer(room: Room, attempt: Attempt) {
  if not offer_notes.add(room, attempt) { keep_help(room, attempt) }
}

pub fn keep_switch(is_on: Bool) {
  now = Clock.now()
  @slot.change(latest => {
    latest.shows_words = is_on
    if is_on { latest.turned_on_at = now }
  })
}

// Puts back a backup's rooms. A move that's been made since gives way, but not the help it took.
pub fn restore(backed_up: Saved) {
  @slot.change(latest => latest = backed_up.with_help_in(latest))
}
