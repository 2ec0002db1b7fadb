// The puzzle that's being played, the moves that change it, and how it follows other tabs.
import page
import extra/undo
import ./album_store
import ./attempt { Attempt }
import ./cutter { Extent }
import ./finish { Finish }
import ./floor { Floor, Spot }
import ./hints { Advice }
import ./ladder { Scale }
import ./offer_notes
import ./phrases
import ./puzzle { Puzzle }
import ./rooms { Room }
import ./saves
import ./switch
import ./words

// What the panel says about the last thing that was done.
pub type Tip = hint(Advice) | laid(count: Int)

// Where a move leaves the player.
data Selection { spot: Spot, tip: Tip? = none }

pub var room = saves.last_room
pub var attempt = saves.attempt_in(@room)
pub live current = @attempt.puzzle

// A step holds the help that its attempt had at the time, which `step` brings up to date.
var history = undo.History<Attempt>.new()

pub live can_undo = @history.can_undo()
pub live can_redo = @history.can_redo()

pub live fish = @current.fish()
pub live bird = @current.bird()
pub live scale = Scale(@fish, @bird)
pub live is_finished = @current.floor.is_complete()
pub live has_singles = @current.floor.has_singles()

pub var selected = @current.first_spot()
pub live selected_word: Text? = @current.floor.tiles.get(@selected)
pub live neighbors = @current.floor.neighbors(@selected)
pub live outlook = @current.floor.outlook(@selected)

// The letters that have been typed for the selected tile.
pub var draft = ""

// Why the last word was refused.
pub var complaint = ""

// It shows until a tile is selected or a move is made.
pub var tip: Tip? = none

// The floor that the latest hint leads toward.
var goal = @current.answer

pub fn select(spot: Spot, tip: Tip? = none) {
  @selected = spot
  @tip = tip
  set_draft("")
}

pub fn set_draft(typed: Str) {
  letters = words.tidy(typed)
  is_refused = @current.fixed.has(@selected) and not letters.is_empty()
  @draft = if is_refused { "" } else { letters }
  @complaint = if is_refused { phrases.why_refused(:fixed, letters) } else { "" }
}

// Catches up, and complains if the player was looking at a floor that another tab had changed. Help
// that another tab has taken is no reason to.
fn confirm_floor() -> Bool {
  if not catch_up() { return true }
  @complaint = "Another tab had changed this floor, so try that again."
  false
}

// Every move is made here. `move` returns none if it did nothing. It's only made on the floor that
// was last saved, or saving it would erase another tab's work.
fn play(move: fn() -> Selection?) {
  if not confirm_floor() { return }
  selection = move() else return
  select(selection.spot, tip: selection.tip)

  // The album comes first, since the room may hold the only saved copy of its last finish.
  album_store.retry()
  album_store.collect(@room, @attempt)
  saves.keep_move(@room, @attempt)
}

pub fn enter(next_room: Room) {
  if next_room == @room { return }
  play(() => {
    walk_to(next_room)
    Selection { spot: @current.first_spot() }
  })
}

fn walk_to(next_room: Room) {
  @room = next_room
  @attempt = saves.attempt_in(next_room)
  @history.clear()
}

pub fn turn_switch(is_on: Bool) {
  catch_up()
  if is_on and switch.charges_for_turning_on(@attempt) {
    @attempt.use_offer()
    saves.keep_help(@room, @attempt)
  }

  switch.turn(is_on)
}

pub fn lay(word: Str) {
  (spot, was_on) = (copy @selected, copy switch.is_on)
  play(() => {
    @history.change(edit @attempt, it => it.puzzle.lay(spot, word)) catch refusal {
      @complaint = phrases.why_refused(refusal, word)
      return none
    }

    if switch.charges_for_word(was_on) { @attempt.use_offer() }
    Selection { spot: spot_after(spot) }
  })
}

fn spot_after(filled: Spot) -> Spot { @current.next_spot(filled) else filled }

// A press gives its words away, so it uses the offer even while the switch is off.
pub fn fill_singles() {
  if not @has_singles { return }
  play(() => {
    before = copy @current.floor.tiles
    @history.change(edit @attempt, it => it.puzzle.fill_singles())
    @attempt.use_offer()
    is_filled = @current.floor.tiles.has(@selected) and not before.has(@selected)
    Selection {
      spot: if is_filled { spot_after(@selected) } else { @selected },
      tip: :laid(@current.floor.tiles.size - before.size),
    }
  })
}

pub fn lift(spot: Spot) {
  play(() => {
    @history.change(edit @attempt, it => it.puzzle.lift(spot))
    Selection { spot }
  })
}

// Begins a new attempt. The one that it replaces can be brought back with Undo.
fn set_out(take puzzle: Puzzle) -> Selection {
  @history.record(replace(edit @attempt, Attempt.begin(page.uuid(), puzzle)))
  Selection { spot: @current.first_spot() }
}

pub fn start_over() { play(() => set_out(@current)) }

pub fn cut_new_floor(extent: Extent) {
  play(() => set_out(cutter.new_puzzle(extent, Random.below(1_000_000_000))))
}

pub fn play_again(finish: Finish) {
  play(() => {
    if finish.room != @room { walk_to(finish.room) }
    set_out(finish.puzzle)
  })
}

pub fn step_back() { step(() => @history.undo(edit @attempt)) }
pub fn step_forward() { step(() => @history.redo(edit @attempt)) }

// Within an attempt, its help is carried from step to step. The history can only lead back into an
// attempt by the step where it was left, so that one has all of its help.
fn step(take_step: fn() -> Bool) {
  play(() => {
    before = copy @attempt
    if not take_step() { return none }
    @attempt.share_help(before)
    Selection { spot: first_change(before.puzzle.floor) }
  })
}

fn first_change(before: Floor) -> Spot {
  after = copy @current.floor
  changed = after.shape.spots().first_where(spot => before.tiles.get(spot) != after.tiles.get(spot))
  changed else @current.first_spot()
}

// A hint only points the way. It types a word or selects a tile, and leaves the move to the player.
pub fn ask_for_hint() {
  if not confirm_floor() { return }
  is_empty = @selected_word is none
  wanted = if is_empty { copy @selected } else { @current.next_spot(@selected) else return }
  hint = hints.hint(@current, @scale, wanted, @goal)
  @goal = hint.goal
  is_showing = @tip == Tip.hint(hint.advice)
  select(hint.advice.spot(), tip: :hint(hint.advice))
  if hint.advice is :lay(_, word) { set_draft(word) }
  if not is_showing {
    @attempt.take_hint()
    saves.keep_help(@room, @attempt)
  }
}

// What a kill took has come back, so the game starts from the save again. That costs no help.
pub fn resume() {
  walk_to(saves.last_room)
  switch.take_from_save()
  select(@current.first_spot())
}

// A tab can miss another's save, as when it's frozen, so this looks for one and takes it in.
// Returns whether that replaced the floor.
pub fn catch_up() -> ignorable Bool {
  album_store.read_again()
  saves.read_again()
  offer_notes.read_again()
  take_in_news()
}

task hear_other_tabs {
  run while saves.has_news or offer_notes.has_news

  take_in_news()
}

// Brings the game into line with what other tabs have saved. Returns whether that replaced the
// floor.
fn take_in_news() -> ignorable Bool {
  (has_new_save, has_new_note) = (saves.take_news(), offer_notes.take_news())
  if not (has_new_save or has_new_note) { return false }
  if has_new_save { collect_finished_floors() }

  showing = copy @attempt.id
  is_replaced = follow_floor(saves.attempt_in(@room))
  follow_switch(@attempt.id == showing)
  is_replaced
}

// If only the help differs, it's added here. Otherwise `latest` replaces the floor, and Undo is
// forgotten, since it would erase the other tab's work. Returns whether it did.
fn follow_floor(latest: Attempt) -> Bool {
  if latest.id == @attempt.id and latest.puzzle.is_same_as(@current) {
    @attempt.share_help(latest)
    return false
  }

  seen = replace(edit @attempt, latest)
  @attempt.share_help(seen)
  @history.clear()
  select(@current.first_spot())
  true
}

fn follow_switch(was_showing: Bool) {
  if switch.charges_for_other_tab(@attempt, was_showing) {
    @attempt.use_offer()
    saves.keep_offer(@room, @attempt)
  }

  switch.take_from_save()
}

// A floor can be lying finished and not be in the album, as when the page from before medals saved
// it. That page may still be open in another tab.
fn collect_finished_floors() {
  for room in Room.all { album_store.collect(room, saves.attempt_in(room)) }
}

task collect_at_start { collect_finished_floors() }
