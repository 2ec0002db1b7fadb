// A browser can take a minute to write its stored texts to disk, and loses them if it's killed
// first. A stored file is written at once, so the texts are copied into one.
//
// The area `:unsent` does much the same, but it would move the saves to other keys. It also gives
// up its copy of a text that's saved before the copy is back, where this lets the two be joined.
import json { Json }
import ./album { Album }
import ./album_store
import ./game
import ./offer_notes
import ./save_format { Saved }
import ./saves

const keys: List<Text> = offer_notes.keys + [saves.key, album_store.key]

// Names the file, and a text that holds the latest backup's number. That text reaches the disk with
// the others, so it's behind the file just when they are.
const backup_key = "fish-to-fowl-backup"

data Backup { number: Int, texts: Map<Text, Text> }

Backup is Json { is_saved = true }

var is_restored = false

// Puts back what a kill has taken. The player may have moved while the backup was being read, and
// then the move gives way, but not a finish or any help that it took.
task restore {
  lost = await lost_texts()
  offer_notes.restore(lost)
  if lost.get(album_store.key) is some(text) and Album.read(text) is some(album) {
    album_store.restore(album)
  }

  if lost.get(saves.key) is some(text) and Saved.read(text) is some(saved) {
    saves.restore(saved)
    game.resume()
  }

  @is_restored = true
}

// Another tab's save is backed up here too, in case that tab's backup was the earlier to land.
task back_up {
  run while @is_restored
  restart on saves.saved, saves.has_failed, offer_notes.noted_ids
  restart on album_store.album, album_store.has_failed

  await write()
}

fn current_texts() -> Map<Text, Text> {
  var texts = Map<Text, Text>()
  for key in keys { texts[key] = Storage.get(:local, key) else continue }
  texts
}

fn latest_number() -> Int { Storage.get(:local, backup_key)?.to_int() else 0 }

fn write() {
  texts = current_texts()
  if texts.is_empty() { return }

  // The time keeps the numbers rising even in a tab that hasn't heard of the latest.
  number = max(Clock.now().ms(), latest_number().checked_add(1) else 0)
  file = Files.from_bytes(backup_key, "application/json", json.encode(Backup { number, texts }))

  // If there's no room, the texts are still saved, and the next change tries again.
  _ = Storage.set(:local, backup_key, "{number}")
  _ = await Storage.set_file(backup_key, file)
}

// The texts that a kill has taken. Call it as the page opens, before any `write`.
fn lost_texts() -> Map<Text, Text> {
  at_start = current_texts()
  var lost = Map<Text, Text>()
  if await read() is some(backup) and backup.number > latest_number() {
    for key, text in backup.texts {
      if at_start.get(key) != text { lost[key] = text }
    }
  }

  lost
}

// Nothing is backed up until this returns, so it doesn't keep trying for long.
fn read() -> Backup? {
  for _ in 0..3 {
    match await Storage.get_file(backup_key) {
      :found(file) => return json.try_decode<Backup>(try await Files.read_text(file))
      :missing => return none
      :failed(_) => await sleep(1s)
    }
  }

  none
}
