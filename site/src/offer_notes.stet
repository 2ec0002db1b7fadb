// Every window on screen hears the switch at the same moment, and if they all saved the rooms, only
// the last save would stay. So each room has a key of its own, where a window notes the id of the
// attempt that was shown the offer.
import storage
import ./attempt { Attempt }
import ./rooms { Room }

const prefix = "fish-to-fowl-offer/"

fn key_of(room: Room) -> Text { prefix + room.name }

pub const keys: List<Text> = Room.all.map(key_of)

pub var noted_ids = stored_ids()
live other_windows = storage.watch(prefix, on.outside_change: read_again())

// Whether a note has been found that the game hasn't yet taken in.
pub var has_news = false

pub fn take_news() -> Bool { replace(edit @has_news, false) }

fn stored_ids() -> Map<Room, Text> {
  var ids = Map<Room, Text>()
  for room in Room.all { ids[room] = Storage.get(:local, key_of(room)) else continue }
  ids
}

pub fn read_again() {
  before = replace(edit @noted_ids, stored_ids())
  if @noted_ids != before { @has_news = true }
}

pub fn has(room: Room, attempt: Attempt) -> Bool { @noted_ids.get(room) == attempt.id }

// Returns false if storage has no room for the note.
pub fn add(room: Room, attempt: Attempt) -> Bool {
  if not Storage.set(:local, key_of(room), attempt.id) { return false }
  @noted_ids[room] = attempt.id
  true
}

// Puts back the notes that are among a backup's texts.
pub fn restore(texts: Map<Text, Text>) {
  for key in keys { _ = Storage.set(:local, key, texts.get(key) else continue) }
  read_again()
}
