// A browser can take a minute to write its stored texts to disk, and loses them if it's killed
// first. A stored file is written at once, so the texts are copied into one.
//
// The area `:unsent` does much the same, but it would move the saves to other keys. It also gives
// up its copy of a text that's saved before the copy is back, where this lets the two be joined.
import json { Json }

// Names the file, and a text that holds the latest backup's number. That text reaches the disk with
// the others, so it's behind the file just when they are.
const backup_key = "fish-to-fowl-backup"

data Backup { number: Int, texts: Map<Text, Text> }

Backup is Json { is_saved = true }

pub fn stored(keys: [Text]) -> Map<Text, Text> {
  var texts = Map<Text, Text>()
  for key in keys { texts[key] = Storage.get(:local, key) else continue }
  texts
}

fn latest_number() -> Int { Storage.get(:local, backup_key)?.to_int() else 0 }

pub fn write(keys: [Text]) {
  texts = stored(keys)
  if texts.is_empty() { return }

  // The time keeps the numbers rising even in a tab that hasn't heard of the latest.
  number = max(Clock.now().ms(), latest_number().checked_add(1) else 0)
  file = Files.from_bytes(backup_key, "application/json", json.encode(Backup { number, texts }))

  // If there's no room, the texts are still saved, and the next change tries again.
  _ = Storage.set(:local, backup_key, "{number}")
  _ = await Storage.set_file(backup_key, file)
}

// The texts that a kill has taken. Call it as the page opens, before any `write`.
pub fn lost_texts(keys: [Text]) -> Map<Text, Text> {
  at_start = stored(keys)
  var lost = Map<Text, Text>()
  if await read() is some(backup) and backup.number > latest_number() {
    for key, text in backup.texts {
      if at_start.get(key) != text { lost[key] = text }
    }
  }

  lost
}

// Nothing is backed up until this returns, so it doesn't keep trying for long.
fn read() -> Backup? {
  for _ in 0..3 {
    match await Storage.get_file(backup_key) {
      :found(file) => return json.try_decode<Backup>(try await Files.read_text(file))
      :missing => return none
      :failed(_) => await sleep(1s)
    }
  }

  none
}
