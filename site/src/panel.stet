// Everything beside the floor: how it's going, the tools, and the bench.
import icons { Icon }
import ./bench { Bench }
import ./cutter { Extent }
import ./finale { Finale }
import ./finish { Finish }
import ./game
import ./keys
import ./medallion { Medallion }
import ./phrases
import ./switch

pub view Panel() {
  <div class="panel">
    <Progress/>
    if game.room == :courtyard { <Recut/> }
    <div class="tools"><Aids/><Steps/></div>
    if Finish.of(game.room, game.current, game.attempt.help) is some(finish) {
      <Finale finish={finish}/>
    } else {
      <Standing/>
    }
    <Bench/>
    <Footnote/>
  </div>
}

view Progress() {
  live tally = game.current.tally()

  <header class="progress">
    <h2>{game.room.title}</h2>
    <p><span>{phrases.ends(game.current)}</span> <span>{phrases.progress(@tally)}</span></p>
    <progress aria-label="Tiles laid" value={@tally.laid} max={@tally.total}></progress>
  </header>
}

view Standing() {
  <p class="standing" role="status">
    <Medallion medal={game.attempt.help.medal()}/>
    <b>"{game.attempt.help.medal().title} in reach"</b>
    " "
    <span>{phrases.hints_taken(game.attempt.help)}</span>
  </p>
  if game.attempt.help.medal() == :gold and switch.is_on {
    <p class="for-gold">"For gold, turn off the words that fit before you lay one."</p>
  }
}

view Recut() {
  <div class="recut" role="group" aria-label="Cut a new floor">
    "Cut a new floor"
    for extent in Extent.all {
      <button type="button" class="small" on.click={game.cut_new_floor(extent)}>
        {extent.title}
      </button>
    }
  </div>
}

view Aids() {
  <div>
    <button
      type="button"
      disabled={game.is_finished}
      on.click={
        game.ask_for_hint()
        keys.focus_floor()
      }
    >
      <Icon name={icons.lightbulb}/>
      "Hint"
    </button>
    <button
      type="button"
      data-tip="Uses the offer, so it costs gold"
      disabled={not game.has_singles}
      on.click={
        game.fill_singles()
        if not game.is_finished { keys.focus_floor() }
      }
    >
      <Icon name={icons.wand_sparkles}/>
      "Fill singles"
    </button>
  </div>
}

view Steps() {
  <div>
    <button type="button" class="ghost" disabled={not game.can_undo} on.click={game.step_back()}>
      <Icon name={icons.undo_2}/>
      "Undo"
    </button>
    <button
      type="button"
      class="ghost icon"
      aria-label="Redo"
      data-tip="Redo"
      disabled={not game.can_redo}
      on.click={game.step_forward()}
    >
      <Icon name={icons.redo_2}/>
    </button>
    <button
      type="button"
      class="ghost"
      disabled={game.attempt.is_untouched()}
      on.click={game.start_over()}
    >
      <Icon name={icons.eraser}/>
      "Start over"
    </button>
  </div>
}

view Footnote() {
  <footer class="footnote">
    <label>
      <input
        type="checkbox"
        role="switch"
        checked={switch.is_on}
        on.change={game.turn_switch(checked)}
      />
      "Show the words that fit"
    </label>
    <p>
      "Every tile must be one letter from each tile that it borders. No word may appear more than twice."
    </p>
  </footer>
}
