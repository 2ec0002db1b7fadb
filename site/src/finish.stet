// A floor that's been finished, and which of two finishes is the better.
import ./medals { Help }
import ./puzzle { Puzzle }
import ./rooms { Room }

// Being a Puzzle's, its floor keeps the rules and has the fixed words.
pub type Finish { pub readonly room: Room, pub readonly puzzle: Puzzle, pub readonly help: Help }
  claim @puzzle.floor.is_complete()

pub fn Finish.of(room: Room, puzzle: Puzzle, help: Help) -> Finish? {
  claim (result is not none) == puzzle.floor.is_complete()
  claim if result is some(finish) {
    finish.room == room and identical(finish.puzzle, puzzle) and finish.help == help
  }

  if puzzle.floor.is_complete() { Finish { room, puzzle, help } } else { none }
}

pub fn Finish.different_words(self) -> Int { Set.of(@puzzle.floor.tiles.values()).size }

// Names the floor that was finished. A courtyard floor goes by its size and its fixed tiles,
// whatever arrangement it was cut from.
pub fn Finish.floor_name(self) -> Text {
  if @room != :courtyard { return @room.name }
  @puzzle.floor.keeping(@puzzle.fixed).write().join(" / ")
}

pub fn Finish.beats(self, other: Finish) -> Bool {
  spec medal = Int(@help.medal())
  spec other_medal = Int(other.help.medal())
  spec is_wordier = @different_words() > other.different_words()
  claim result
    == if not @help.is_recorded {
      not other.help.is_recorded and is_wordier
    } else if not other.help.is_recorded {
      true
    } else if medal != other_medal {
      medal < other_medal
    } else if @help.hints != other.help.hints {
      @help.hints < other.help.hints
    } else {
      is_wordier
    }

  @rank() < other.rank()
}

// The lower the better.
fn Finish.rank(self) -> (Bool, Int, Int, Int) {
  known_hints = if @help.is_recorded { @help.hints } else { 0 }
  (not @help.is_recorded, Int(@help.medal()), known_hints, -@different_words())
}

// No run of better finishes can lead back round to a worse one.
pub proof fn ranking_has_no_cycle(first: Finish, second: Finish, third: Finish) {
  require not first.beats(second) and not second.beats(third)
  claim not first.beats(third)
}
