// The rooms' work and the switch, in the form that they're saved in.
import json { Json }
import ./attempt { Attempt }
import ./floor { Floor }
import ./medals { Help }
import ./puzzle { Puzzle }
import ./rooms { Room }

// Rooms go by name, and floors are plain rows of words. They're checked against the rules as
// they're read, so one that's damaged can neither break a rule nor cost the other rooms their work.
pub data Saved {
  last_room: Text = "",
  floors: Map<Text, List<Text>> = Map(),
  courtyard_plan: List<Text> = [],
  shows_words: Bool = true,
  turned_on_at: Moment? = none,
  attempts: Map<Text, Record> = Map(),
}

// No field has a default, so a record that has lost one isn't taken for an attempt with no help.
pub data Record { id: Text, help: Help }

pub Saved is Json
Record is Json

pub fn Saved.read(text: Str) -> Saved? { json.try_decode<Saved>(text) else salvage(text) }

// Reads each part by itself, so one of the wrong type is dropped and the rest are kept.
fn salvage(text: Str) -> Saved? {
  document = json.parse(text) catch _ { return none }
  if document.root().value() is not :object(_) { return none }

  var saved = Saved {}
  if document.at("last_room").as_text() is some(name) { saved.last_room = name }
  if document.at("shows_words").as_bool() is some(is_on) { saved.shows_words = is_on }
  saved.turned_on_at = document.at("turned_on_at").decode<Moment?>() catch _ { none }
  if rows_in(document.at("courtyard_plan")) is some(plan) { saved.courtyard_plan = plan }
  for member in document.at("floors").as_object() else json.no_members {
    if rows_in(member.value) is some(rows) { saved.floors[member.name] = rows }
  }

  for member in document.at("attempts").as_object() else json.no_members {
    saved.attempts[member.name] = member.value.decode<Record>() catch _ { continue }
  }

  saved
}

fn rows_in(node: json.Node) -> List<Text>? {
  node.decode<List<Text>>() catch _ { return none }
}

pub fn Saved.puzzle_in(self, room: Room) -> Puzzle {
  recut = if room == :courtyard { Puzzle.read(@courtyard_plan) } else { none }
  var puzzle = recut else room.puzzle()
  if @floors.get(room.name) is some(rows) and Floor.read(rows) is some(position) {
    puzzle.resume(position)
  }

  puzzle
}

pub fn Saved.attempt_in(self, room: Room) -> Attempt {
  record = @attempts.get(room.name)
  Attempt.resume(record?.id else "", @puzzle_in(room), record?.help)
}

// A floor and its help are saved together, so no tab can find one without the other.
pub fn Saved.record_move(edit self, room: Room, attempt: Attempt) {
  @last_room = room.name
  @floors[room.name] = attempt.puzzle.floor.write()
  @record_help(room, attempt)
  if room == :courtyard { @courtyard_plan = attempt.puzzle.plan() }
}

// Taking help isn't a move, so it doesn't change which room a reload comes back to.
pub fn Saved.record_help(edit self, room: Room, attempt: Attempt) {
  @attempts[room.name] = Record { id: attempt.id, help: attempt.help }
}

// This save, with any more help that `other` has on record for the same attempts.
pub fn Saved.with_help_in(self, other: Saved) -> Saved {
  var saved = copy self
  for name, theirs in other.attempts {
    if edit saved.attempts.get(name) is some(ours) and ours.id == theirs.id {
      ours.help = ours.help.joined(theirs.help)
    }
  }

  saved
}
