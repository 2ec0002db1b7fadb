// The album, as it's kept in the browser.
import storage
import ./album { Album }
import ./attempt { Attempt }
import ./finish { Finish }
import ./rooms { Room }
import ./verdict { Verdict }

// It has a key of its own, so a move doesn't rewrite it and the page from before medals can't erase
// it.
pub const key = "fish-to-fowl-album"

// A slot shows a change even if it couldn't save it. The second is never changed, so it has only
// what's stored.
live slot = storage.slot(key, Album(), from_text: Album.read)
live stored_slot = storage.slot(key, Album(), from_text: Album.read)

pub live album = @slot.value
pub live has_failed = @slot.has_failed

pub fn read_again() {
  @slot.read_again()
  @stored_slot.read_again()
}

pub fn verdict_on(finish: Finish) -> Verdict {
  name = finish.floor_name()
  Verdict.of(finish, @album.best(name), @stored_slot.value.best(name))
}

// Adds the attempt if it's a finish. It adds to the newest album, so no tab's finish is lost.
pub fn collect(room: Room, attempt: Attempt) {
  finish = Finish.of(room, attempt.puzzle, attempt.help) else return
  @slot.read_again()
  if @album.wants(finish) { @slot.change(latest => latest.add(finish)) }
}

// Saves the finishes that storage had no room for. Another tab may have added to the album since,
// and then `change` would go on failing.
pub fn retry() {
  if @has_failed { @slot.set(@stored_slot.value.joined(@album)) }
}

// Puts back a backup's album, and keeps what has been finished since.
pub fn restore(backed_up: Album) { @slot.change(latest => latest = backed_up.joined(latest)) }
