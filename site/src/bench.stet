// The workbench beside the floor, where a word is chosen for the selected tile.
import widgets/combobox
import ./creature { Picture }
import ./floor { Spot }
import ./game
import ./keys
import ./offer
import ./phrases { in_prose }

pub view Bench() {
  live is_fixed = game.current.fixed.has(game.selected)
  live tip = match game.tip {
    some(:hint(advice)) => phrases.spell_out(advice)
    some(:laid(count)) => phrases.tiles_laid(count)
    none => ""
  }

  <section class="bench" aria-label="Selected tile">
    <p class="tip" role="status">{@tip}</p>
    if game.selected_word is some(word) {
      <Portrait word={word} is_fixed={@is_fixed}/>
    } else {
      <Clue/>
    }
    if @is_fixed or game.is_finished { <Complaint/> } else { <WordField/> }
  </section>
}

view Portrait(word: Str, is_fixed: Bool) {
  live distances = game.scale.distances(word)

  <div class="portrait">
    <div class="thumbnail"><Picture percent_bird={@distances?.percent_bird()}/></div>
    <div>
      <h3>
        {word} if is_fixed { " " <span class="badge">"fixed"</span> }
      </h3>
      <p class="whereabouts">{phrases.whereabouts(@distances, game.fish, game.bird)}</p>
    </div>
    if not is_fixed {
      <button type="button" class="small" on.click={lift(game.selected)}>"Lift"</button>
    }
  </div>
}

view Clue() {
  match game.outlook {
    :open(_) if game.neighbors.is_empty() => <p class="clue">
      "No neighbors yet, so any word will do."
    </p>
    :open(_) => <p class="clue">
      "Find a word one letter from " <b>{in_prose(game.neighbors)}</b> "."
    </p>
    :used_up(words) => {
      <p class="clue stuck">
        "Only " <b>{in_prose(words)}</b> " would fit, but no word may be laid a third time."
      </p>
      <Remedies/>
    }
    :impossible => {
      <p class="clue stuck">
        "No listed word is one letter from " <b>{in_prose(game.neighbors)}</b> "."
      </p>
      <Remedies/>
    }
  }
}

// Offers to lift each of the player's tiles that a stuck tile borders.
view Remedies() {
  <div class="row">
    for spot in game.current.laid_spots()
        if spot.touches(game.selected)
        key (spot.row, spot.column) {
      neighbor = game.current.floor.tiles.get(spot) else continue
      <button type="button" class="small" on.click={lift(spot)}>"Lift {neighbor}"</button>
    }
  </div>
}

fn lift(spot: Spot) {
  game.lift(spot)
  keys.focus_floor()
}

view WordField() {
  // The list picks again at each repeat of Enter, so only the first press gets through.
  live enter = keys.held_enter()
  live tray = offer.tray(on.pick: if not @enter.is_held { offer.pick(value) })

  <form class="entry" on.submit={game.lay(game.draft)} on.keydown.escape={keys.focus_floor()}>
    <button class="primary" disabled={game.draft.is_empty()}>"Lay"</button>
    <input
      type="text"
      id="word"
      role="combobox"
      aria-label="Word"
      aria-autocomplete="list"
      aria-controls={@tray.list.id}
      aria-expanded={@tray.list.is_showing}
      aria-activedescendant={@tray.list.active_id}
      placeholder={if game.selected_word is none { "Type a word" } else { "Type another" }}
      autocomplete="off"
      autocapitalize="characters"
      spellcheck="false"
      value={game.draft}
      on.input={game.set_draft(value)}
      on.keydown={
        _ = @tray.list.press(event)
        @enter.key_down(event)
      }
      on.keyup={@enter.key_up(event)}
      on.blur={
        @tray.list.close()
        @enter.let_go()
      }
    />
    <combobox.Listbox key={offer.redraw_key} list={@tray.list} popup_label="Words that fit">
      view row(option) {
        <Picture percent_bird={game.scale.distances(option)?.percent_bird()}/>
        <span class="option-word">{option}</span>
      }
    </combobox.Listbox>
    <Complaint/>
    if offer.left_out > 0 {
      <p class="more">"Keep typing to see the other {offer.left_out}."</p>
    }
  </form>
}

view Complaint() { <p class="complaint" role="alert">{game.complaint}</p> }
