import icons { Icon }
import widgets/tooltips
import ./album_dialog { AlbumDialog }
import ./backup  // Its tasks run by themselves.
import ./board { Board }
import ./creature { Picture }
import ./how_to_play { HowToPlay }
import ./game
import ./house { House }
import ./keys
import ./panel { Panel }

view Page() {
  var is_choosing = false
  var is_browsing = false
  var is_learning = false

  <div class="page" on.keydown={keys.press_anywhere(event)}>
    <header class="masthead">
      <h1>"From Fish " <em>"to"</em> " Fowl"</h1>
      <Frieze/>
      <nav>
        <button type="button" on.click={@is_choosing = true}>
          <Icon name={icons.layout_grid}/>
          "Floors"
        </button>
        <button
          type="button"
          on.click={
            game.catch_up()
            @is_browsing = true
          }
        >
          <Icon name={icons.book_open}/>
          "Album"
        </button>
        <button type="button" class="ghost" aria-label="How to play" on.click={@is_learning = true}>
          <Icon name={icons.circle_question_mark}/>
          <span class="wide-only">"How to play"</span>
        </button>
      </nav>
    </header>
    <main class="workshop">
      <Board/>
      <Panel/>
    </main>
    if @is_choosing { <House on.close={@is_choosing = false}/> }
    if @is_browsing { <AlbumDialog on.close={@is_browsing = false}/> }
    if @is_learning { <HowToPlay on.close={@is_learning = false}/> }
    <tooltips.Tooltips/>
  </div>
}

view Frieze() {
  <div class="frieze">
    for percent in 0..=100 by 20 { <Picture percent_bird={percent}/> }
  </div>
}
