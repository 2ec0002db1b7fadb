// The puzzle that's being played, and the moves that change it.
import extra/undo
import ./cutter { Extent }
import ./floor { Floor, Spot }
import ./hints
import ./ladder { Scale }
import ./phrases
import ./puzzle { Puzzle }
import ./rooms { Room }
import ./saves
import ./words

pub var room = saves.last_room
pub var current = saves.puzzle_in(@room)

var history = undo.History<Puzzle>.new()

pub live can_undo = @history.can_undo()
pub live can_redo = @history.can_redo()

pub live fish = @current.fish()
pub live bird = @current.bird()
pub live scale = Scale(@fish, @bird)
pub live is_finished = @current.floor.is_complete()

pub var selected = @current.first_spot()

// The letters that have been typed for the selected tile.
pub var draft = ""

// Why the last word was refused.
pub var complaint = ""

// The latest hint, for as long as its tile stays selected, and the floor that it leads toward.
pub var tip = ""
var goal = @current.answer

pub fn select(spot: Spot) {
  @selected = spot
  @tip = ""
  set_draft("")
}

pub fn set_draft(typed: Str) {
  letters = words.tidy(typed)
  is_refused = @current.fixed.has(@selected) and not letters.is_empty()
  @draft = if is_refused { "" } else { letters }
  @complaint = if is_refused { phrases.why_refused(:fixed, letters) } else { "" }
}

// Every move is made here. `move` returns the tile to select, or none if it did nothing. It's only
// made on the floor that was last saved, or saving it would erase another tab's work.
fn play(move: fn() -> Spot?) {
  seen = copy @current
  saves.read_again()
  if @current != seen {
    @complaint = "Another tab had changed this floor, so try that again."
    return
  }

  select(move() else return)
  saves.keep(@room, @current)
}

pub fn enter(next_room: Room) {
  if next_room == @room { return }
  play(() => {
    @room = next_room
    @current = saves.puzzle_in(next_room)
    @history.clear()
    @current.first_spot()
  })
}

// Another tab has saved. If it changed this floor, Undo would erase its work, so that's forgotten.
pub fn catch_up() {
  latest = saves.puzzle_in(@room)
  if latest.plan() == @current.plan() and latest.floor == @current.floor { return }
  @current = latest
  @history.clear()
  select(@current.first_spot())
}

pub fn lay(word: Str) {
  spot = copy @selected
  play(() => {
    @history.change(edit @current, it => it.lay(spot, word)) catch refusal {
      @complaint = phrases.why_refused(refusal, word)
      return none
    }

    @current.next_spot(spot) else spot
  })
}

pub fn lift(spot: Spot) {
  play(() => {
    @history.change(edit @current, it => it.lift(spot))
    spot
  })
}

pub fn start_over() {
  play(() => {
    @history.change(edit @current, it => it.start_over())
    @current.first_spot()
  })
}

// The floor that this replaces can be brought back with Undo.
pub fn cut_new_floor(extent: Extent) {
  play(() => {
    @history.record(replace(edit @current, cutter.new_puzzle(extent, Random.below(1_000_000_000))))
    @current.first_spot()
  })
}

pub fn step_back() {
  play(() => {
    before = copy @current.floor
    if not @history.undo(edit @current) { return none }
    first_change(before)
  })
}

pub fn step_forward() {
  play(() => {
    before = copy @current.floor
    if not @history.redo(edit @current) { return none }
    first_change(before)
  })
}

fn first_change(before: Floor) -> Spot {
  after = copy @current.floor
  changed = after.shape.spots().first_where(spot => before.tiles.get(spot) != after.tiles.get(spot))
  changed else @current.first_spot()
}

// A hint only points the way. It types a word or selects a tile, and leaves the move to the player.
pub fn ask_for_hint() {
  is_empty = not @current.floor.tiles.has(@selected)
  wanted = if is_empty { copy @selected } else { @current.next_spot(@selected) else return }
  hint = hints.hint(@current, @scale, wanted, @goal)
  @goal = hint.goal
  match hint.advice {
    :lay(spot, word) => {
      select(spot)
      set_draft(word)
    }
    :lift(spot, _, _, _) => select(spot)
  }

  @tip = phrases.spell_out(hint.advice)
}
