// What's kept in the browser between visits.
import json { Json }
import storage
import ./album { Album }
import ./attempt { Attempt }
import ./backup
import ./finish { Finish }
import ./floor { Floor }
import ./game
import ./medals { Help }
import ./puzzle { Puzzle }
import ./rooms { Room }
import ./switch { Switch }

// Rooms go by name, and floors are plain rows of words. They're checked against the rules as
// they're read, so one that's damaged can neither break a rule nor cost the other rooms their work.
data Saved {
  last_room: Text = "",
  floors: Map<Text, List<Text>> = Map(),
  courtyard_plan: List<Text> = [],
  shows_words: Bool = true,
  turned_on_at: Moment? = none,
  attempts: Map<Text, Record> = Map(),
}

// No field has a default, so a record that has lost one isn't taken for an attempt with no help.
data Record { id: Text, help: Help }

Saved is Json
Record is Json

fn Saved.read(text: Str) -> Saved? { json.try_decode<Saved>(text) else salvage(text) }

// Reads each part by itself, so one of the wrong type is dropped and the rest are kept.
fn salvage(text: Str) -> Saved? {
  document = json.parse(text) catch _ { return none }
  if document.root().value() is not :object(_) { return none }

  var saved = Saved {}
  if document.at("last_room").as_text() is some(name) { saved.last_room = name }
  if document.at("shows_words").as_bool() is some(is_on) { saved.shows_words = is_on }
  saved.turned_on_at = document.at("turned_on_at").decode<Moment?>() catch _ { none }
  if rows_in(document.at("courtyard_plan")) is some(plan) { saved.courtyard_plan = plan }
  for member in document.at("floors").as_object() else json.no_members {
    if rows_in(member.value) is some(rows) { saved.floors[member.name] = rows }
  }

  for member in document.at("attempts").as_object() else json.no_members {
    saved.attempts[member.name] = member.value.decode<Record>() catch _ { continue }
  }

  saved
}

fn rows_in(node: json.Node) -> List<Text>? {
  node.decode<List<Text>>() catch _ { return none }
}

const rooms_key = "fish-to-fowl"

// The album has a key of its own, so a move doesn't rewrite it and the page from before medals
// can't erase it.
const album_key = "fish-to-fowl-album"

// Every window on screen hears the switch at the same moment, and if they all saved the rooms, only
// the last save would stay. So each room has a key for the id of an attempt that saw the offer.
const offer_prefix = "fish-to-fowl-offer/"

fn offer_key(room: Room) -> Text { offer_prefix + room.name }

const offer_keys: List<Text> = Room.all.map(offer_key)
const all_keys: List<Text> = offer_keys + [rooms_key, album_key]

live slot = storage.slot(rooms_key, Saved {}, from_text: Saved.read, on.outside_change: take_in())
live album_slot = storage.slot(album_key, Album(), from_text: Album.read)

// A slot shows a change even if it couldn't save it. This one has only what's stored.
live stored_album_slot = storage.slot(album_key, Album(), from_text: Album.read)

var offers_seen = backup.stored(offer_keys)
live other_windows = storage.watch(offer_prefix, on.outside_change: read_offers())

pub live album = @album_slot.value
pub live stored_album = @stored_album_slot.value
pub live last_room = Room.from_name(@slot.value.last_room) else Room.doorstep
pub live shows_words = @slot.value.shows_words
pub live switch = Switch { is_on: @shows_words, turned_on_at: @slot.value.turned_on_at }

pub fn show_words(is_on: Bool) {
  now = Clock.now()
  @slot.change(saved => {
    saved.shows_words = is_on
    if is_on { saved.turned_on_at = now }
  })
}

// A tab can miss another's save, as when it's frozen. If this finds one, the game catches up.
pub fn read_again() {
  @album_slot.read_again()
  @stored_album_slot.read_again()
  @slot.read_again()
  read_offers()
}

fn read_offers() {
  before = replace(edit @offers_seen, backup.stored(offer_keys))
  if @offers_seen != before { game.catch_up() }
}

pub fn puzzle_in(room: Room) -> Puzzle {
  recut = if room == :courtyard { Puzzle.read(@slot.value.courtyard_plan) } else { none }
  var puzzle = recut else room.puzzle()
  if @slot.value.floors.get(room.name) is some(rows) and Floor.read(rows) is some(position) {
    puzzle.resume(position)
  }

  puzzle
}

pub fn attempt_in(room: Room) -> Attempt {
  record = @slot.value.attempts.get(room.name)
  var attempt = Attempt.resume(record?.id else "", puzzle_in(room), record?.help)
  if @offers_seen.get(offer_key(room)) == attempt.id { attempt.use_offer() }
  attempt
}

// A floor and its help are saved together, so no tab can find one without the other.
pub fn keep(room: Room, attempt: Attempt) {
  // If storage was full at the last finish, this may be about to replace its only saved copy.
  // Another tab may have added to the album since, and then `change` would go on failing.
  if @album_slot.has_failed { @album_slot.set(@stored_album.joined(@album)) }

  collect(room, attempt)
  @slot.change(saved => {
    saved.last_room = room.name
    saved.floors[room.name] = attempt.puzzle.floor.write()
    saved.attempts[room.name] = Record { id: attempt.id, help: attempt.help }
    if room == :courtyard { saved.courtyard_plan = attempt.puzzle.plan() }
  })
}

// Taking help isn't a move, so it doesn't change which room a reload comes back to.
pub fn keep_help(room: Room, attempt: Attempt) {
  @slot.change(saved => saved.attempts[room.name] = Record { id: attempt.id, help: attempt.help })
}

// Another window has shown this attempt the offer. If there's no room for its key, the slot at
// least remembers that, and says that it couldn't be saved.
pub fn keep_offer(room: Room, attempt: Attempt) {
  if not Storage.set(:local, offer_key(room), attempt.id) { return keep_help(room, attempt) }
  @offers_seen[offer_key(room)] = attempt.id
}

// It adds to the newest album, so no tab's finish is lost.
fn collect(room: Room, attempt: Attempt) {
  finish = Finish.of(room, attempt.puzzle, attempt.help) else return
  @album_slot.read_again()
  if @album.wants(finish) { @album_slot.change(latest => latest.add(finish)) }
}

// The page from before medals, which may still be open in another tab, has no album to add to.
fn collect_all() {
  for room in Room.all { collect(room, attempt_in(room)) }
}

task collect_at_start { collect_all() }

fn take_in() {
  collect_all()
  game.catch_up()
}

var is_restored = false

// Puts back what a kill has taken. The player may have moved while the backup was being read, and
// then the move gives way, but not a finish or any help that it took.
task restore {
  lost = await backup.lost_texts(all_keys)
  for key in offer_keys { _ = Storage.set(:local, key, lost.get(key) else continue) }
  read_offers()
  if lost.get(album_key) is some(text) and Album.read(text) is some(older) {
    @album_slot.change(latest => latest = older.joined(latest))
  }

  if lost.get(rooms_key) is some(text) and Saved.read(text) is some(older) {
    @slot.change(latest => latest = older.with_help_in(latest))
    game.resume()
  }

  @is_restored = true
}

fn Saved.with_help_in(self, other: Saved) -> Saved {
  var saved = copy self
  for name, theirs in other.attempts {
    if edit saved.attempts.get(name) is some(ours) and ours.id == theirs.id {
      ours.help = ours.help.joined(theirs.help)
    }
  }

  saved
}

// Another tab's save is backed up here too, in case that tab's backup was the earlier to land.
task back_up {
  run while @is_restored
  restart on @slot.value, @slot.has_failed, @album_slot.value, @album_slot.has_failed, @offers_seen

  await backup.write(all_keys)
}
