// The offer: the words that fit the selected tile, for the player to pick from.
import widgets/combobox
import ./game
import ./switch

// A tile with no filled neighbor takes any word, and that's too many to draw.
const max_drawn = 48

live is_offering = switch.is_on and not (game.neighbors.is_empty() and game.draft.is_empty())

live words = match game.outlook {
  :open(fitting) if @is_offering =>
    fitting.filter(word => word.starts_with(game.draft) and word != game.selected_word)
  else => List<Text>()
}

live drawn: List<Text> = @words[..min(@words.size, max_drawn)]
pub live left_out = @words.size - @drawn.size

// A new offer starts at its first word, which is the one that Enter lays. It's drawn afresh and not
// scrolled back, since a swipe that's still coasting would carry it off again.
pub live redraw_key = (game.room, game.selected, @words)

// The offer as a list that a field's keys can move through.
pub helper tray(on.pick: Text) {
  pub live list = combobox.choices(@drawn, mode: :always_open, on.pick: on.pick(value))

  task choose_first {
    restart on @redraw_key

    @list.start_over()
  }
}

pub fn pick(word: Str) {
  if pause.running and game.draft.is_empty() { return }
  game.lay(word)
  pause()
}

// A pick moves on to the next tile, so the second half of a double click would lay a word that
// nobody has seen. Picks that aren't typed are ignored for a moment.
action pause() {
  restart if running

  await sleep(350ms)
}
