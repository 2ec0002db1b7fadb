// The puzzle that's being played, and the moves that change it.
import extra/undo
import ./floor { Floor, Spot }
import ./ladder { Scale }
import ./phrases
import ./puzzle { Puzzle, fish_spot }
import ./rooms { Room }
import ./words

pub var room = Room.doorstep
pub var current = Room.doorstep.puzzle()

var history = undo.History<Puzzle>.new()

pub live can_undo = @history.can_undo()
pub live can_redo = @history.can_redo()

pub live fish = @current.fish()
pub live bird = @current.bird()
pub live scale = Scale(@fish, @bird)
pub live is_finished = @current.floor.is_complete()

pub var selected = Spot { row: 2, column: 1 }

// The letters that have been typed for the selected tile.
pub var draft = ""

// Why the last word was refused.
pub var complaint = ""

pub fn select(spot: Spot) {
  @selected = spot
  set_draft("")
}

pub fn set_draft(typed: Str) {
  letters = words.tidy(typed)
  is_refused = @current.fixed.has(@selected) and not letters.is_empty()
  @draft = if is_refused { "" } else { letters }
  @complaint = if is_refused { phrases.why_refused(:fixed, letters) } else { "" }
}

pub fn lay(word: Str) {
  spot = copy @selected
  @history.change(edit @current, it => it.lay(spot, word)) catch refusal {
    @complaint = phrases.why_refused(refusal, word)
    return
  }

  select(@current.next_spot(spot) else spot)
}

pub fn lift(spot: Spot) {
  @history.change(edit @current, it => it.lift(spot))
  select(spot)
}

pub fn start_over() {
  @history.change(edit @current, it => it.start_over())
  select(@current.next_spot(fish_spot(@current.floor.shape)) else @selected)
}

pub fn step_back() {
  before = copy @current.floor
  @history.undo(edit @current)
  select_change(before)
}

pub fn step_forward() {
  before = copy @current.floor
  @history.redo(edit @current)
  select_change(before)
}

fn select_change(before: Floor) {
  tiles = copy @current.floor.tiles
  changed = before.shape.spots().first_where(spot => before.tiles.get(spot) != tiles.get(spot))
  select(changed else @selected)
}
