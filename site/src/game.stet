// The puzzle that's being played, and the moves that change it.
import page
import extra/undo
import ./album_store
import ./attempt { Attempt }
import ./cutter { Extent }
import ./finish { Finish }
import ./floor { Floor, Spot }
import ./hints
import ./ladder { Scale }
import ./offer_notes
import ./phrases
import ./puzzle { Puzzle }
import ./rooms { Room }
import ./saves
import ./switch
import ./words

pub var room = saves.last_room
pub var attempt = saves.attempt_in(@room)
pub live current = @attempt.puzzle

// A step holds the help that its attempt had at the time, which `step` brings up to date.
var history = undo.History<Attempt>.new()

pub live can_undo = @history.can_undo()
pub live can_redo = @history.can_redo()

pub live fish = @current.fish()
pub live bird = @current.bird()
pub live scale = Scale(@fish, @bird)
pub live is_finished = @current.floor.is_complete()
pub live has_singles = @current.floor.has_singles()

pub var selected = @current.first_spot()

// The letters that have been typed for the selected tile.
pub var draft = ""

// Why the last word was refused.
pub var complaint = ""

// The latest hint, or what Fill singles laid, until a tile is selected or a move is made.
pub var tip = ""

// The floor that the latest hint leads toward.
var goal = @current.answer

pub fn select(spot: Spot) {
  @selected = spot
  @tip = ""
  set_draft("")
}

pub fn set_draft(typed: Str) {
  letters = words.tidy(typed)
  is_refused = @current.fixed.has(@selected) and not letters.is_empty()
  @draft = if is_refused { "" } else { letters }
  @complaint = if is_refused { phrases.why_refused(:fixed, letters) } else { "" }
}

// Catches up, and complains if the player was looking at a floor that another tab had changed. Help
// that another tab has taken is no reason to.
fn confirm_floor() -> Bool {
  if not catch_up() { return true }
  @complaint = "Another tab had changed this floor, so try that again."
  false
}

// Every move is made here. `move` returns the tile to select, or none if it did nothing. It's only
// made on the floor that was last saved, or saving it would erase another tab's work.
fn play(move: fn() -> Spot?) {
  if not confirm_floor() { return }
  select(move() else return)

  // The album comes first, since the room may hold the only saved copy of its last finish.
  album_store.retry()
  album_store.collect(@room, @attempt)
  saves.keep_move(@room, @attempt)
}

pub fn enter(next_room: Room) {
  if next_room == @room { return }
  play(() => {
    walk_to(next_room)
    @current.first_spot()
  })
}

fn walk_to(next_room: Room) {
  @room = next_room
  @attempt = saves.attempt_in(next_room)
  @history.clear()
}

// What a kill took has come back, so the game starts from the save again.
pub fn resume() {
  walk_to(saves.last_room)
  switch.take_from_save()
  select(@current.first_spot())
}

// A tab can miss another's save, as when it's frozen, so this looks for one and takes it in.
// Returns whether that replaced the floor.
pub fn catch_up() -> ignorable Bool {
  album_store.read_again()
  saves.read_again()
  offer_notes.read_again()
  take_in_news()
}

task hear_other_tabs {
  run while saves.has_news or offer_notes.has_news

  take_in_news()
}

// Brings the game into line with what other tabs have saved. Returns whether that replaced the
// floor.
pub fn take_in_news() -> ignorable Bool {
  (has_new_save, has_new_note) = (saves.take_news(), offer_notes.take_news())
  if not (has_new_save or has_new_note) { return false }
  if has_new_save { collect_finished_floors() }

  showing = copy @attempt.id
  is_replaced = follow_floor(saves.attempt_in(@room))
  follow_switch(@attempt.id == showing)
  is_replaced
}

// If only the help differs, it's added here. Otherwise `latest` replaces the floor, and Undo is
// forgotten, since it would erase the other tab's work. Returns whether it did.
fn follow_floor(latest: Attempt) -> Bool {
  if latest.id == @attempt.id and latest.puzzle.is_same_as(@current) {
    @attempt.share_help(latest)
    return false
  }

  seen = replace(edit @attempt, latest)
  @attempt.share_help(seen)
  @history.clear()
  select(@current.first_spot())
  true
}

fn follow_switch(was_showing: Bool) {
  if switch.charges_for_other_tab(@attempt, was_showing) {
    @attempt.use_offer()
    saves.keep_offer(@room, @attempt)
  }

  switch.take_from_save()
}

// The page from before medals, which may still be open in another tab, has no album to add to.
fn collect_finished_floors() {
  for each_room in Room.all { album_store.collect(each_room, saves.attempt_in(each_room)) }
}

task collect_at_start { collect_finished_floors() }

pub fn turn_switch(is_on: Bool) {
  catch_up()
  if is_on and switch.charges_for_turning_on(@attempt) {
    @attempt.use_offer()
    saves.keep_help(@room, @attempt)
  }

  switch.turn(is_on)
}

pub fn lay(word: Str) {
  (spot, was_on) = (copy @selected, copy switch.is_on)
  play(() => {
    @history.change(edit @attempt, it => it.puzzle.lay(spot, word)) catch refusal {
      @complaint = phrases.why_refused(refusal, word)
      return none
    }

    if switch.charges_for_word(was_on) { @attempt.use_offer() }
    @current.next_spot(spot) else spot
  })
}

// A press gives its words away, so it uses the offer even while the switch is off.
pub fn fill_singles() {
  if not @has_singles { return }
  (spot, before) = (copy @selected, copy @current.floor.tiles)
  var laid = 0
  play(() => {
    @history.change(edit @attempt, it => it.puzzle.fill_singles())
    @attempt.use_offer()
    laid = @current.floor.tiles.size - before.size
    if @current.floor.tiles.has(spot) == before.has(spot) { return spot }
    @current.next_spot(spot) else spot
  })

  if laid > 0 { @tip = phrases.tiles_laid(laid) }
}

pub fn lift(spot: Spot) {
  play(() => {
    @history.change(edit @attempt, it => it.puzzle.lift(spot))
    spot
  })
}

// Begins a new attempt. The one that it replaces can be brought back with Undo.
fn set_out(take puzzle: Puzzle) -> Spot {
  @history.record(replace(edit @attempt, Attempt.begin(page.uuid(), puzzle)))
  @current.first_spot()
}

pub fn start_over() { play(() => set_out(@current)) }

pub fn cut_new_floor(extent: Extent) {
  play(() => set_out(cutter.new_puzzle(extent, Random.below(1_000_000_000))))
}

pub fn play_again(finish: Finish) {
  play(() => {
    if finish.room != @room { walk_to(finish.room) }
    set_out(finish.puzzle)
  })
}

pub fn step_back() { step(() => @history.undo(edit @attempt)) }
pub fn step_forward() { step(() => @history.redo(edit @attempt)) }

// Within an attempt, its help is carried from step to step. The history can only lead back into an
// attempt by the step where it was left, so that one has all of its help.
fn step(take_step: fn() -> Bool) {
  play(() => {
    before = copy @attempt
    if not take_step() { return none }
    @attempt.share_help(before)
    first_change(before.puzzle.floor)
  })
}

fn first_change(before: Floor) -> Spot {
  after = copy @current.floor
  changed = after.shape.spots().first_where(spot => before.tiles.get(spot) != after.tiles.get(spot))
  changed else @current.first_spot()
}

// A hint only points the way. It types a word or selects a tile, and leaves the move to the player.
pub fn ask_for_hint() {
  if not confirm_floor() { return }
  showing = (copy @selected, copy @tip)
  is_empty = not @current.floor.tiles.has(@selected)
  wanted = if is_empty { copy @selected } else { @current.next_spot(@selected) else return }
  hint = hints.hint(@current, @scale, wanted, @goal)
  @goal = hint.goal
  match hint.advice {
    :lay(spot, word) => {
      select(spot)
      set_draft(word)
    }
    :lift(spot, _, _, _) => select(spot)
  }

  @tip = phrases.spell_out(hint.advice)
  if (@selected, @tip) != showing {
    @attempt.take_hint()
    saves.keep_help(@room, @attempt)
  }
}
