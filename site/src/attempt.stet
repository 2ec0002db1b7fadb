// One try at a puzzle, from its fixed tiles on, with the help that it has taken.
import ./medals { Help, no_help, unrecorded }
import ./puzzle { Puzzle }

// `id` tells a step within an attempt from a step to another, even if their floors look alike.
pub type Attempt { pub readonly id: Text, pub puzzle: Puzzle, pub readonly help: Help }
  // Nothing takes help back.
  claim every method { @id == old @id and @help.covers(old @help) }

pub fn Attempt.begin(id: Str, take puzzle: Puzzle) -> Attempt {
  claim result.id == id and result.help == no_help and result.puzzle.is_fresh()
  claim result.puzzle.answer == (old puzzle).answer and result.puzzle.fixed == (old puzzle).fixed

  puzzle.start_over()
  Attempt { id, puzzle, help: no_help }
}

// Takes up an attempt that was saved. `record` is none if nothing sound says what help it took.
pub fn Attempt.resume(id: Str, puzzle: Puzzle, record: Help?) -> Attempt {
  claim result.id == id and identical(result.puzzle, puzzle)
  claim result.help == (record else if puzzle.is_fresh() { no_help } else { unrecorded })

  help = record else if puzzle.laid_spots().is_empty() { no_help } else { unrecorded }
  Attempt { id, puzzle, help }
}

pub fn Attempt.take_hint(edit self) {
  claim @help.hints == old @help.hints + 1
  claim identical(self, Attempt { ..old self, help: Help { ..old @help, hints: @help.hints } })

  @help.hints += 1
}

pub fn Attempt.use_offer(edit self) {
  claim identical(self, Attempt { ..old self, help: Help { ..old @help, used_offer: true } })

  @help.used_offer = true
}

// `other` is from across an Undo or a Redo, or from another tab. If it's this attempt at some other
// moment, its help counts here too.
pub fn Attempt.share_help(edit self, other: Attempt) {
  claim if other.id == @id { @help.covers(other.help) } else { @help == old @help }
  claim if (old @help).covers(other.help) { @help == old @help }
  claim identical(@puzzle, old @puzzle)

  if other.id == @id { @help = @help.joined(other.help) }
}

pub fn Attempt.is_untouched(self) -> Bool {
  claim result == (@puzzle.is_fresh() and @help == no_help)

  @puzzle.laid_spots().is_empty() and @help == no_help
}
