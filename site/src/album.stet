// The best finish of each floor.
import json { Json }
import ./finish { Finish }
import ./floor { Floor }
import ./medals { Help }
import ./puzzle { Puzzle }
import ./rooms { Room }

// A finish as it's saved. Only a courtyard floor has a plan, since the rooms' are built in.
data Entry { plan: List<Text> = [], floor: List<Text>, help: Help }

// Entries go by their floors' names, in the order that they were added. Each is checked against
// the rules only when it's wanted, so that a full album doesn't slow play.
pub type Album { entries: Map<Text, Entry> = Map() }
  // No floor is ever lost, or left with a worse finish.
  claim every method {
    every name: Text {
      if (old self).best(name) is some(was) { @best(name) is some(now) and not was.beats(now) }
    }
  }

Entry is Json
pub Album is Json

pub fn Album.new() -> Album { Album {} }

// Reads each entry by itself, so one of the wrong type is dropped and the rest are kept.
pub fn Album.read(text: Str) -> Album? {
  document = json.parse_with(text, json.Options { allow_duplicates: true }) catch _ { return none }
  var entries = Map<Text, Entry>()
  for member in try document.at("entries").as_object() {
    // A damaged name may be another entry's.
    if entries.get(member.name)?.finish(member.name) is not none { continue }
    entries[member.name] = member.value.decode<Entry>() catch _ { continue }
  }

  Album { entries }
}

fn Entry.of(finish: Finish) -> Entry {
  plan = if finish.room == :courtyard { finish.puzzle.plan() } else { List<Text>() }
  Entry { plan, floor: finish.puzzle.floor.write(), help: finish.help }
}

// It's none unless this is a true finish of the floor with that name.
fn Entry.finish(self, name: Str) -> Finish? {
  claim if result is some(finish) { finish.floor_name() == name and finish.help == @help }

  room = Room.from_name(name) else Room.courtyard
  var puzzle = if room == :courtyard { try Puzzle.read(@plan) } else { room.puzzle() }
  puzzle.resume(try Floor.read(@floor))
  finish = try Finish.of(room, puzzle, @help)
  if finish.floor_name() == name { finish } else { none }
}

pub fn Album.best(self, name: Str) -> Finish? { (try @entries.get(name)).finish(name) }

// The one that was added last comes first.
pub fn Album.courtyard(self) -> List<Finish> {
  @entries.keys()
    .reversed()
    .filter_map(name => if Room.from_name(name) is none { @best(name) } else { none })
}

// A tie keeps the older.
pub fn Album.wants(self, finish: Finish) -> Bool {
  finish.beats(@best(finish.floor_name()) else return true)
}

pub fn Album.add(edit self, finish: Finish) {
  spec was = (old self).best(finish.floor_name())

  // The floor is then in the album, and what was there stays unless it's beaten.
  claim @best(finish.floor_name()) is some(now)
    and (now.help == finish.help or was is not none)
    and (was is not some(kept) or now.beats(kept) or identical(self, old self))
  claim every other: Text {
    other == finish.floor_name() or identical(@entries.get(other), old @entries.get(other))
  }

  // The finish is judged as it will be read back, since that's what the album will show.
  (name, entry) = (finish.floor_name(), Entry.of(finish))
  if not @wants(entry.finish(name) else panic("a finish reads back")) { return }

  // A finish that replaces a damaged entry counts as newly added.
  if @best(name) is none { @entries.retain((other, _) => other != name) }
  @entries[name] = entry
}

// Whether it has every floor that `other` has, with a finish that's no worse.
spec fn Album.covers(self, other: Album) -> Bool {
  every name: Text {
    if other.best(name) is some(was) { @best(name) is some(now) and not was.beats(now) }
  }
}

// This album, with each of `later`'s finishes added in turn.
pub fn Album.joined(self, later: Album) -> Album {
  claim result.covers(self)

  var album = copy self
  for name, entry in later.entries {
    invariant album.covers(self)

    if @entries.get(name) != entry and entry.finish(name) is some(finish) { album.add(finish) }
  }

  album
}
