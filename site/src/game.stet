// The puzzle that's being played, and the moves that change it.
import ./floor { Spot }
import ./ladder { Scale }
import ./phrases
import ./puzzle { fish_spot }
import ./rooms { Room }
import ./words

pub var room = Room.doorstep
pub var current = Room.doorstep.puzzle()

pub live fish = @current.fish()
pub live bird = @current.bird()
pub live scale = Scale(@fish, @bird)
pub live is_finished = @current.floor.is_complete()

pub var selected = Spot { row: 2, column: 1 }

// The letters that have been typed for the selected tile.
pub var draft = ""

// Why the last word was refused.
pub var complaint = ""

pub fn select(spot: Spot) {
  @selected = spot
  set_draft("")
}

pub fn set_draft(typed: Str) {
  @draft = words.tidy(typed)
  @complaint = ""
}

pub fn lay(word: Str) {
  @current.lay(@selected, word) catch refusal {
    @complaint = phrases.why_refused(refusal, word)
    return
  }

  select(@current.next_spot(@selected) else @selected)
}

pub fn lift(spot: Spot) {
  @current.lift(spot)
  select(spot)
}

pub fn start_over() {
  @current.start_over()
  select(@current.next_spot(fish_spot(@current.floor.shape)) else @selected)
}
