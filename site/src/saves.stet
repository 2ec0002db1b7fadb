// What's kept in the browser between visits.
import json { Json }
import storage
import ./floor { Floor }
import ./game
import ./puzzle { Puzzle }
import ./rooms { Room }

// Rooms go by name, and floors are plain rows of words. They're checked against the rules as
// they're read, so one that's damaged can neither break a rule nor cost the other rooms their work.
data Saved {
  last_room: Text = "",
  floors: Map<Text, List<Text>> = Map(),
  courtyard_plan: List<Text> = [],
  shows_words: Bool = true,
}

Saved is Json

fn Saved.read(text: Str) -> Saved? { json.try_decode<Saved>(text) else salvage(text) }

// Reads each part by itself, so one of the wrong type is dropped and the rest are kept.
fn salvage(text: Str) -> Saved? {
  document = json.parse(text) catch _ { return none }
  if document.root().value() is not :object(_) { return none }

  var saved = Saved {}
  if document.at("last_room").as_text() is some(name) { saved.last_room = name }
  if document.at("shows_words").as_bool() is some(is_on) { saved.shows_words = is_on }
  if rows_in(document.at("courtyard_plan")) is some(plan) { saved.courtyard_plan = plan }
  for member in document.at("floors").as_object() else json.no_members {
    if rows_in(member.value) is some(rows) { saved.floors[member.name] = rows }
  }

  saved
}

fn rows_in(node: json.Node) -> List<Text>? {
  node.decode<List<Text>>() catch _ { return none }
}

live slot =
  storage.slot("fish-to-fowl", Saved {}, from_text: Saved.read, on.outside_change: game.catch_up())

pub live last_room = Room.from_name(@slot.value.last_room) else Room.doorstep
pub live shows_words = @slot.value.shows_words

pub fn show_words(is_on: Bool) { @slot.change(saved => saved.shows_words = is_on) }

// A tab can miss another's save, as when it's frozen. If this finds one, the game catches up.
pub fn read_again() { @slot.read_again() }

pub fn puzzle_in(room: Room) -> Puzzle {
  recut = if room == :courtyard { Puzzle.read(@slot.value.courtyard_plan) } else { none }
  var puzzle = recut else room.puzzle()
  if @slot.value.floors.get(room.name) is some(rows) and Floor.read(rows) is some(position) {
    puzzle.resume(position)
  }

  puzzle
}

pub fn keep(room: Room, puzzle: Puzzle) {
  @slot.change(saved => {
    saved.last_room = room.name
    saved.floors[room.name] = puzzle.floor.write()
    if room == :courtyard { saved.courtyard_plan = puzzle.plan() }
  })
}
