// What's kept in the browser between visits.
import storage
import ./album_store
import ./attempt { Attempt }
import ./backup
import ./game
import ./puzzle { Puzzle }
import ./rooms { Room }
import ./save_format { Saved }
import ./switch { Switch }

const rooms_key = "fish-to-fowl"

// Every window on screen hears the switch at the same moment, and if they all saved the rooms, only
// the last save would stay. So each room has a key for the id of an attempt that saw the offer.
const offer_prefix = "fish-to-fowl-offer/"

fn offer_key(room: Room) -> Text { offer_prefix + room.name }

const offer_keys: List<Text> = Room.all.map(offer_key)
const all_keys: List<Text> = offer_keys + [rooms_key, album_store.key]

live slot = storage.slot(rooms_key, Saved {}, from_text: Saved.read, on.outside_change: take_in())

var offers_seen = backup.stored(offer_keys)
live other_windows = storage.watch(offer_prefix, on.outside_change: read_offers())

pub live last_room = Room.from_name(@slot.value.last_room) else Room.doorstep
pub live shows_words = @slot.value.shows_words
pub live switch = Switch { is_on: @shows_words, turned_on_at: @slot.value.turned_on_at }

pub fn show_words(is_on: Bool) {
  now = Clock.now()
  @slot.change(saved => {
    saved.shows_words = is_on
    if is_on { saved.turned_on_at = now }
  })
}

// A tab can miss another's save, as when it's frozen. If this finds one, the game catches up.
pub fn read_again() {
  album_store.read_again()
  @slot.read_again()
  read_offers()
}

fn read_offers() {
  before = replace(edit @offers_seen, backup.stored(offer_keys))
  if @offers_seen != before { game.catch_up() }
}

pub fn puzzle_in(room: Room) -> Puzzle { @slot.value.puzzle_in(room) }

pub fn attempt_in(room: Room) -> Attempt {
  var attempt = @slot.value.attempt_in(room)
  if @offers_seen.get(offer_key(room)) == attempt.id { attempt.use_offer() }
  attempt
}

pub fn keep_move(room: Room, attempt: Attempt) {
  @slot.change(saved => saved.record_move(room, attempt))
}

pub fn keep_help(room: Room, attempt: Attempt) {
  @slot.change(saved => saved.record_help(room, attempt))
}

// Another window has shown this attempt the offer. If there's no room for its key, the slot at
// least remembers that, and says that it couldn't be saved.
pub fn keep_offer(room: Room, attempt: Attempt) {
  if not Storage.set(:local, offer_key(room), attempt.id) { return keep_help(room, attempt) }
  @offers_seen[offer_key(room)] = attempt.id
}

// The page from before medals, which may still be open in another tab, has no album to add to.
fn collect_all() {
  for room in Room.all { album_store.collect(room, attempt_in(room)) }
}

task collect_at_start { collect_all() }

fn take_in() {
  collect_all()
  game.catch_up()
}

var is_restored = false

// Puts back what a kill has taken. The player may have moved while the backup was being read, and
// then the move gives way, but not a finish or any help that it took.
task restore {
  lost = await backup.lost_texts(all_keys)
  for key in offer_keys { _ = Storage.set(:local, key, lost.get(key) else continue) }
  read_offers()
  if lost.get(album_store.key) is some(text) { album_store.restore(text) }
  if lost.get(rooms_key) is some(text) and Saved.read(text) is some(older) {
    @slot.change(latest => latest = older.with_help_in(latest))
    game.resume()
  }

  @is_restored = true
}

// Another tab's save is backed up here too, in case that tab's backup was the earlier to land.
task back_up {
  run while @is_restored
  restart on @slot.value, @slot.has_failed, album_store.album, album_store.has_failed, @offers_seen

  await backup.write(all_keys)
}
