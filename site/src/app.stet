import icons { Icon }
import ./bench { Bench }
import ./board { Board }
import ./creature { Picture }
import ./cutter { Extent }
import ./finale { Finale }
import ./game
import ./house { House }
import ./keys
import ./phrases

view Page() {
  var is_choosing = false

  <div class="page" on.keydown={keys.press_anywhere(event)}>
    <header class="masthead">
      <h1>"From Fish " <em>"to"</em> " Fowl"</h1>
      <Frieze/>
      <nav>
        <button type="button" on.click={@is_choosing = true}>
          <Icon name={icons.layout_grid}/>
          "Floors"
        </button>
      </nav>
    </header>
    <main class="workshop">
      <Board/>
      <div class="panel">
        <Progress/>
        if game.room == :courtyard { <Recut/> }
        <Tools/>
        if game.is_finished { <Finale/> }
        <Bench/>
      </div>
    </main>
    if @is_choosing { <House on.close={@is_choosing = false}/> }
  </div>
}

view Frieze() {
  <div class="frieze">
    for percent in 0..=100 by 20 { <Picture percent_bird={percent}/> }
  </div>
}

view Progress() {
  live laid = game.current.laid_spots().size
  live total = @laid + game.current.floor.empty_spots().size

  <header class="progress">
    <h2>{game.room.title}</h2>
    <p><span>"{game.fish} to {game.bird}"</span> <span>{phrases.progress(game.current)}</span></p>
    <progress aria-label="Tiles laid" value={@laid} max={@total}></progress>
  </header>
}

view Recut() {
  <div class="recut" role="group" aria-label="Cut a new floor">
    "Cut a new floor"
    for extent in Extent.all {
      <button type="button" class="small" on.click={game.cut_new_floor(extent)}>
        {extent.title}
      </button>
    }
  </div>
}

view Tools() {
  <div class="tools">
    <button
      type="button"
      disabled={game.is_finished}
      on.click={
        game.ask_for_hint()
        keys.focus_floor()
      }
    >
      <Icon name={icons.lightbulb}/>
      "Hint"
    </button>
    <button type="button" class="ghost" disabled={not game.can_undo} on.click={game.step_back()}>
      <Icon name={icons.undo_2}/>
      "Undo"
    </button>
    <button
      type="button"
      class="ghost icon"
      aria-label="Redo"
      disabled={not game.can_redo}
      on.click={game.step_forward()}
    >
      <Icon name={icons.redo_2}/>
    </button>
    <button
      type="button"
      class="ghost"
      disabled={game.current.laid_spots().is_empty()}
      on.click={game.start_over()}
    >
      <Icon name={icons.eraser}/>
      "Start over"
    </button>
  </div>
}
