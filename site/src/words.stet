// The built-in list, and what it means for two words to be one letter apart.

pub const word_length = 4

const source: Str = embed "words.txt"

// Every word that may go on a tile, in capitals and in alphabetical order.
pub const listed: List<Text> = source.words().list().map(word => Text(word))

pub const fishes: List<Text> = [
  "BASS", "CARP", "DACE", "DORY", "FISH", "GOBY", "HAKE", "LING", "MAKO", "PARR", "PIKE", "RUDD",
  "SHAD", "SOLE", "TUNA",
]

pub const birds: List<Text> = [
  "BIRD", "COOT", "CROW", "DOVE", "DUCK", "FOWL", "GULL", "HAWK", "KITE", "LARK", "LOON", "RAIL",
  "ROOK", "SWAN", "TEAL", "TERN",
]

pub fn is_listed(word: Str) -> Bool {
  claim result == any entry in listed { entry == word }

  listed.has(word)
}

// Counts the positions where two words differ, up to the end of the shorter one.
pub fn differences(a: Str, b: Str) -> Int {
  claim result == range_list(0, min(a.size, b.size)).count(at => a[at] != b[at])

  var count = 0
  for at in 0..min(a.size, b.size) {
    if a[at] != b[at] { count += 1 }
  }

  count
}

pub fn are_one_apart(a: Str, b: Str) -> Bool {
  claim result
    == (a.size == b.size and any changed in 0..a.size {
      every at in 0..a.size { (a[at] != b[at]) == (at == changed) }
    })

  a.size == b.size and differences(a, b) == 1
}

// Keeps the letters of what someone has typed, in capitals, up to the length of a word.
pub fn tidy(typed: Str) -> Text {
  var letters = ""
  for byte in typed.upper_ascii().bytes {
    if byte is 'A'..='Z' and letters.size < word_length { letters.push(byte) }
  }

  letters
}
