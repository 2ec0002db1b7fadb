import ./cutter { Extent }
import ./floor { floor_of }
import ./helpers { finish_a, finish_b, finish_c }
import ./medals { no_help, unrecorded }
import ./puzzle { doorstep, puzzle_of }

const offer = Help { ..no_help, used_offer: true }

pub fn finish_of(room: Room, take puzzle: Puzzle, rows: List<Text>, help: Help) -> Finish {
  puzzle.resume(floor_of(rows))
  Finish.of(room, puzzle, help) else panic("it isn't a finish")
}

// The finish that has the words of the puzzle's own arrangement.
pub fn solved(room: Room, puzzle: Puzzle, help: Help) -> Finish {
  finish_of(room, puzzle, puzzle.answer.write(), help)
}

fn shown_at(album: Album, name: Str) -> (List<Text>, Help)? {
  album.best(name).map(finish => (finish.puzzle.floor.write(), finish.help))
}

pub fn album_of(finishes: [Finish]) -> Album {
  var album = Album()
  for finish in finishes { album.add(finish) }
  album
}

// Ways to finish, from the best to the worst. Those in one list tie.
const ladder: List<List<(List<Text>, Help)>> = [
  [(finish_a, no_help)],
  [(finish_b, no_help), (finish_c, no_help)],
  [(finish_a, offer)],
  [(finish_b, offer), (finish_c, offer)],
  [(finish_a, Help { ..offer, hints: 1 }), (finish_a, Help { ..no_help, hints: 1 })],
  [(finish_b, Help { ..no_help, hints: 1 })],
  [(finish_a, Help { ..no_help, hints: 2 })],
  [(finish_b, Help { ..offer, hints: 900 })],
  [(finish_a, unrecorded), (finish_a, Help { ..unrecorded, hints: 4 })],
  [(finish_b, unrecorded), (finish_c, unrecorded)],
]

test "of any two finishes the album keeps the better, or else the older" {
  for older_rung, older_ways in ladder {
    for newer_rung, newer_ways in ladder {
      for older in older_ways {
        for newer in newer_ways {
          var album = Album()
          for (rows, help) in [older, newer] {
            album.add(finish_of(:doorstep, doorstep(), rows, help))
          }

          expect shown_at(album, "doorstep") == if newer_rung < older_rung { newer } else { older }

          // It's the same if they come from two albums.
          [first, second] = [older, newer].map(((rows, help)) => {
            album_of([finish_of(:doorstep, doorstep(), rows, help)])
          }) else panic("there are two")

          expect first.joined(second) == album
        }
      }
    }
  }
}

fn in_courtyard(plan: List<Text>, help: Help) -> Finish {
  solved(:courtyard, puzzle_of(plan), help)
}

const cut_a: List<Text> = ["back buck DUCK", "bask busk dusk", "BASS bask BUSK"]
const cut_b: List<Text> = ["back buck DUCK", "bask busk buck", "BASS bask BUSK"]
const cut_a_with_back: List<Text> = ["BACK buck DUCK", "bask busk dusk", "BASS bask BUSK"]

test "courtyard floors go by their fixed tiles, and a better finish doesn't move one" {
  var album = Album()
  album.add(in_courtyard(cut_a, offer))
  album.add(in_courtyard(cut_a_with_back, offer))
  album.add(in_courtyard(cut_b, no_help))
  expect album.best("doorstep") is none
  album.add(finish_of(:doorstep, doorstep(), finish_a, no_help))
  expect album.courtyard().map(finish => finish.puzzle.plan()) == [cut_a_with_back, cut_b]
}

test "joining two albums keeps the floors of both, with the later one's added last" {
  older = album_of([in_courtyard(cut_a, offer), finish_of(:doorstep, doorstep(), finish_a, offer)])
  album = older.joined(album_of([in_courtyard(cut_a_with_back, offer), in_courtyard(cut_a, offer)]))
  expect shown_at(album, "doorstep") == (finish_a, offer)
  expect album.courtyard().map(finish => finish.puzzle.plan()) == [cut_a_with_back, cut_a]
}

test "a finish of any room or any cut reads back from the saved album" {
  set_time_limit(120s)
  cuts = Extent.all.map(extent => (Room.courtyard, cutter.new_puzzle(extent, 7)))
  for (room, puzzle) in Room.all.map(room => (room, room.puzzle())) + cuts {
    finish = solved(room, puzzle, Help { ..offer, hints: 2 })
    album = album_of([finish])
    kept = Album.read(json.encode(album))?.best(finish.floor_name()) else panic("it was lost")
    expect kept.room == room and kept.help == finish.help
    expect kept.puzzle.floor == puzzle.answer and kept.puzzle.plan() == puzzle.plan()
  }
}

test "a damaged entry is dropped, costs no other, and gives way to any finish" {
  (damaged, sound) = (in_courtyard(cut_a, no_help), in_courtyard(cut_a_with_back, no_help))
  album = album_of([damaged, sound, finish_of(:doorstep, doorstep(), finish_a, no_help)])
  room = each(Room.doorstep, Room.courtyard)
  worst = finish_of(room, doorstep(), finish_b, unrecorded)
  (path, value) = each(
    ("", `7`),
    ("help", `null`),
    ("help", `{"hints": 0}`),
    ("help hints", `-1`),
    ("floor", `[]`),
    ("floor", `["FISH BUCK DUCK", "BASK BUSK DUSK", "BASS BASK BUSK"]`),
    ("floor", `[". BUCK DUCK", "BASK BUSK DUSK", "BASS BASK BUSK"]`),
    ("floor", `["BACK BUCK DUCK", "BASK BUSK DUSK", "BASS BASK BUSY"]`),
    ("floor", `["BACK BUCK DUCK", "BASK BACK BUCK", "BASS BASK BACK"]`),
    ("floor", `["BACK BUCK LUCK", "BASK BUSK BUCK", "BASS BASK BUSK"]`),
  )

  var save = json.parse(json.encode(album)).tree(), steps: List<Str> = ["entries"]
  name = worst.floor_name()
  steps.push(name)
  steps.extend(path.words().list())
  expect save.put_at(steps, json.parse(value).tree())
  var salvaged = Album.read(save.json()) else panic("it's still an album")
  for other in album.entries.keys() {
    expect shown_at(salvaged, other) == if other == name { none } else { shown_at(album, other) }
  }

  salvaged.add(worst)
  expect shown_at(salvaged, name) == (finish_b, unrecorded)
  expect salvaged.entries.keys().last() == name
}

test "a true finish of one floor is no entry for another" {
  var album = Album()
  (own, other) = (in_courtyard(cut_a, no_help), in_courtyard(cut_a_with_back, no_help))
  for name in [other.floor_name(), "pantry", "courtyard", "attic"] {
    album.entries[name] = Entry.of(own)
    expect album.best(name) is none and album.courtyard().is_empty()
  }
}

test "an entry that's been given another's name doesn't cost that one its finish" {
  album = album_of([Room.doorstep, Room.pantry].map(room => solved(room, room.puzzle(), no_help)))
  (lost, kept) = each(("doorstep", "pantry"), ("pantry", "doorstep"))
  salvaged = Album.read(json.encode(album).replace(lost, kept)) else panic("it's still an album")
  expect salvaged.best(lost) is none and shown_at(salvaged, kept) == shown_at(album, kept)
}
