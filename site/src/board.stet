// The floor, as it's shown.
import icons { Icon }
import ./creature { Picture }
import ./floor { Outlook, Spot }
import ./game
import ./keys
import ./ladder { Scale }
import ./puzzle { Puzzle, fish_spot }
import ./words

pub view Board() {
  live shape = game.current.floor.shape

  <div
    class="floor"
    class.lively={game.is_finished}
    role="group"
    aria-label="Floor"
    style.--rows="{@shape.rows}"
    style.--columns="{@shape.columns}"
    on.keydown={keys.press_on_floor(event)}
  >
    for spot in @shape.spots() key (spot.row, spot.column) { <Tile spot={spot}/> }
  </div>
}

// A floor that's only to be looked at.
pub view Plate(puzzle: Puzzle) {
  live shape = puzzle.floor.shape
  live scale = Scale(puzzle.fish(), puzzle.bird())

  <div class="floor plate" style.--rows="{@shape.rows}" style.--columns="{@shape.columns}">
    for spot in @shape.spots() key (spot.row, spot.column) {
      <div class="tile" class.fixed={puzzle.fixed.has(spot)}>
        if puzzle.floor.tiles.get(spot) is some(word) {
          <Face word={word} percent_bird={@scale.distances(word)?.percent_bird()}/>
        }
      </div>
    }
  </div>
}

view Tile(spot: Spot) {
  live word: Text? = game.current.floor.tiles.get(spot)
  live is_fixed = game.current.fixed.has(spot)
  live is_selected = game.selected == spot

  <button
    type="button"
    id="tile-{spot.row}-{spot.column}"
    tabindex={if @is_selected { 0 } else { -1 }}
    class="plain tile"
    style.--delay="{110 * spot.steps_to(fish_spot(game.current.floor.shape))}ms"
    class.fixed={@is_fixed}
    aria-current={@is_selected}
    on.click={
      game.select(spot)
      keys.focus_floor()
    }
  >
    <span class="sr-only">
      "Row {spot.row + 1}, column {spot.column + 1}{if @is_fixed { ", fixed" } else { "" }}: "
    </span>
    if @word is some(word) {
      <Face word={word} percent_bird={game.scale.distances(word)?.percent_bird()} key={word}/>
    } else {
      <Bed spot={spot}/>
    }
    if @is_selected and not game.draft.is_empty() { <Draft/> }
  </button>
}

view Draft() {
  <span class="draft">
    for at in 0..words.word_length {
      <span>
        if at < game.draft.size { {game.draft[at..at + 1]} }
      </span>
    }
  </span>
}

view Face(word: Str, percent_bird: Int?) {
  <span class="face">
    <Picture percent_bird={percent_bird}/>
    <span class="word">{word}</span>
  </span>
}

// An empty tile says how many words it could take, once it has a neighbor to go by.
view Bed(spot: Spot) {
  live outlook: Outlook? = if game.current.floor.neighbors(spot).is_empty() {
    none
  } else {
    game.current.floor.outlook(spot)
  }

  match @outlook {
    none => <span class="bed far"><span class="sr-only">"empty"</span></span>
    some(:open(offered)) => <span class="bed">
      <b>{offered.size}</b>
      if offered.size == 1 { " word fits" } else { " words fit" }
    </span>
    some(:used_up(_)) => <span class="bed used-up"><Icon name={icons.layers_2}/>"used up"</span>
    some(:impossible) => <span class="bed impossible"><Icon name={icons.x}/>"impossible"</span>
  }
}
