// What became of a finish: whether the album kept it, and whether that will outlast a reload.
import ./finish { Finish }

// `equaled` and `beaten` hold the finish that the album has instead.
pub type Verdict = kept | unsaved | equaled(Finish) | beaten(Finish) | missing

// `best` is what the album has for the floor that was finished, and `stored` is what it would have
// after a reload.
pub fn Verdict.of(finish: Finish, best: Finish?, stored: Finish?) -> Verdict {
  entry = best else return :missing
  if entry.beats(finish) { return :beaten(entry) }
  if entry.puzzle.floor != finish.puzzle.floor { return :equaled(entry) }
  if stored is some(it) and it.puzzle.floor == finish.puzzle.floor and not finish.beats(it) {
    return :kept
  }

  :unsaved
}
