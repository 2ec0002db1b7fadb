// Playing from the keyboard, as in a crossword.
import widgets/shortcuts { Command }
import ./game

pub type Shortcut = hint | fill_singles | undo | redo

pub const commands: List<Command<Shortcut>> = [
  Command { id: :hint, label: "Get a hint", keys: "?" },
  Command { id: :fill_singles, label: "Fill singles", keys: "!" },
  Command { id: :undo, label: "Undo", keys: "mod+z" },
  Command { id: :redo, label: "Redo", keys: "mod+shift+z" },
]

var listener = shortcuts.Listener()

pub fn focus_floor() {
  Window.focus("tile-{game.selected.row}-{game.selected.column}")
}

// A letter goes to the selected tile, wherever the focus is. So do the floor's other keys, while
// nothing has it.
pub fn press_anywhere(event: KeyEvent) {
  if @listener.press(event, commands) is some(shortcut) {
    match shortcut {
      :hint => game.ask_for_hint()
      :fill_singles if event.repeat or not game.has_singles => return
      :fill_singles => game.fill_singles()
      :undo => game.step_back()
      :redo => game.step_forward()
    }
  } else if is_letter(event) and not event.in_text_field {
    game.set_draft(game.draft + event.key)
    event.prevent_default()
  } else {
    if event.target_is_self { press_on_floor(event) }
    return
  }

  focus_floor()
}

fn is_letter(event: KeyEvent) -> Bool {
  event.key.size == 1 and event.key[0] is 'a'..='z' | 'A'..='Z' and is_plain(event)
}

fn is_plain(event: KeyEvent) -> Bool { not (event.ctrl or event.meta or event.alt) }

pub fn press_on_floor(event: KeyEvent) {
  if not is_plain(event) { return }
  match event.key {
    "ArrowUp" => move(-1, 0)
    "ArrowDown" => move(1, 0)
    "ArrowLeft" => move(0, -1)
    "ArrowRight" => move(0, 1)
    "Backspace" | "Delete" => rub_out(event.repeat)
    "Escape" => game.set_draft("")
    "Enter" if not game.draft.is_empty() => game.lay(game.draft)
    else => return
  }

  event.prevent_default()
  focus_floor()
}

fn move(down: Int, across: Int) {
  if game.current.floor.shape.step(game.selected, down, across) is some(spot) { game.select(spot) }
}

// A key that's held down to clear the letters doesn't go on to lift the word beneath them.
fn rub_out(is_repeat: Bool) {
  if not game.draft.is_empty() {
    game.set_draft(game.draft[..game.draft.size - 1])
  } else if not is_repeat {
    game.lift(game.selected)
  }
}

// Whether Enter is being held down in a field.
pub helper held_enter() {
  pub var is_held = false

  pub fn key_down(event: KeyEvent) { @is_held = event.key == "Enter" }

  pub fn key_up(event: KeyEvent) {
    if event.key == "Enter" { let_go() }
  }

  pub fn let_go() { @is_held = false }
}
