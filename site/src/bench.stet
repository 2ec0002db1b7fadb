// The workbench beside the floor, where a word is chosen for the selected tile.
import widgets/combobox
import ./creature { Picture }
import ./floor { Spot }
import ./game
import ./keys
import ./phrases { in_prose }
import ./switch

// A tile with no filled neighbor takes any word, and that's too many to draw.
const max_shown = 48

live tiles = game.current.floor.tiles
live word: Text? = @tiles.get(game.selected)
live neighbors = game.current.floor.neighbors(game.selected)
live outlook = game.current.floor.outlook(game.selected)

pub view Bench() {
  live is_fixed = game.current.fixed.has(game.selected)
  live tip = match game.tip {
    some(:hint(advice)) => phrases.spell_out(advice)
    some(:laid(count)) => phrases.tiles_laid(count)
    none => ""
  }

  <section class="bench" aria-label="Selected tile">
    <p class="tip" role="status">{@tip}</p>
    if @word is some(word) { <Portrait word={word} is_fixed={@is_fixed}/> } else { <Clue/> }
    if @is_fixed or game.is_finished { <Complaint/> } else { <WordField/> }
  </section>
}

view Portrait(word: Str, is_fixed: Bool) {
  live distances = game.scale.distances(word)

  <div class="portrait">
    <div class="thumbnail"><Picture percent_bird={@distances?.percent_bird()}/></div>
    <div>
      <h3>
        {word} if is_fixed { " " <span class="badge">"fixed"</span> }
      </h3>
      <p class="whereabouts">{phrases.whereabouts(@distances, game.fish, game.bird)}</p>
    </div>
    if not is_fixed {
      <button type="button" class="small" on.click={lift(game.selected)}>"Lift"</button>
    }
  </div>
}

view Clue() {
  match @outlook {
    :open(_) if @neighbors.is_empty() => <p class="clue">
      "No neighbors yet, so any word will do."
    </p>
    :open(_) => <p class="clue">"Find a word one letter from " <b>{in_prose(@neighbors)}</b> "."</p>
    :used_up(words) => {
      <p class="clue stuck">
        "Only " <b>{in_prose(words)}</b> " would fit, but no word may be laid a third time."
      </p>
      <Remedies/>
    }
    :impossible => {
      <p class="clue stuck">
        "No listed word is one letter from " <b>{in_prose(@neighbors)}</b> "."
      </p>
      <Remedies/>
    }
  }
}

// Offers to lift each of the player's tiles that a stuck tile borders.
view Remedies() {
  <div class="row">
    for spot in game.current.laid_spots()
        if spot.touches(game.selected)
        key (spot.row, spot.column) {
      neighbor = @tiles.get(spot) else continue
      <button type="button" class="small" on.click={lift(spot)}>"Lift {neighbor}"</button>
    }
  </div>
}

fn pick(option: Str) {
  if pause.running and game.draft.is_empty() { return }
  game.lay(option)
  pause()
}

// A pick moves on to the next tile, so the second half of a double click would lay a word that
// nobody has seen. Picks that aren't typed are ignored for a moment.
action pause() {
  restart if running

  await sleep(350ms)
}

fn lift(spot: Spot) {
  game.lift(spot)
  keys.focus_floor()
}

view WordField() {
  // The list picks again at each repeat of Enter. This lets only the first press through.
  var is_enter_held = false

  live is_offering = switch.is_on and not (@neighbors.is_empty() and game.draft.is_empty())
  live offered = match @outlook {
    :open(words) if @is_offering =>
      words.filter(other => other.starts_with(game.draft) and other != @word)
    else => List<Text>()
  }

  live shown: List<Text> = @offered[..min(@offered.size, max_shown)]
  live list =
    combobox.choices(@shown, mode: :always_open, on.pick: if not @is_enter_held { pick(value) })

  // A new offer starts at its first word, which is the one that Enter lays. It's drawn afresh and
  // not scrolled back, since a swipe that's still coasting would carry it off again.
  live redraw_key = (game.room, game.selected, @offered)

  task choose_first {
    restart on @redraw_key

    @list.start_over()
  }

  <form class="entry" on.submit={game.lay(game.draft)} on.keydown.escape={keys.focus_floor()}>
    <button class="primary" disabled={game.draft.is_empty()}>"Lay"</button>
    <input
      type="text"
      id="word"
      role="combobox"
      aria-label="Word"
      aria-autocomplete="list"
      aria-controls={@list.id}
      aria-expanded={@list.is_showing}
      aria-activedescendant={@list.active_id}
      placeholder={if @word is none { "Type a word" } else { "Type another" }}
      autocomplete="off"
      autocapitalize="characters"
      spellcheck="false"
      value={game.draft}
      on.input={game.set_draft(value)}
      on.keydown={
        _ = @list.press(event)
        @is_enter_held = event.key == "Enter"
      }
      on.keyup={if event.key == "Enter" { @is_enter_held = false }}
      on.blur={
        @list.close()
        @is_enter_held = false
      }
    />
    <combobox.Listbox key={@redraw_key} list={@list} popup_label="Words that fit">
      view row(option) {
        <Picture percent_bird={game.scale.distances(option)?.percent_bird()}/>
        <span class="option-word">{option}</span>
      }
    </combobox.Listbox>
    <Complaint/>
    if @offered.size > max_shown {
      <p class="more">"Keep typing to see the other {@offered.size - max_shown}."</p>
    }
  </form>
}

view Complaint() { <p class="complaint" role="alert">{game.complaint}</p> }
