// The floor, as it's shown.
import icons { Icon }
import ./creature { Picture }
import ./floor { Outlook, Spot }
import ./game

pub view Board() {
  live shape = game.current.floor.shape

  <div
    class="floor"
    role="group"
    aria-label="Floor"
    style.--rows="{@shape.rows}"
    style.--columns="{@shape.columns}"
  >
    for spot in @shape.spots() key (spot.row, spot.column) { <Tile spot={spot}/> }
  </div>
}

view Tile(spot: Spot) {
  live word: Text? = game.current.floor.tiles.get(spot)
  live is_fixed = game.current.fixed.has(spot)
  live is_selected = game.selected == spot

  <button
    type="button"
    id="tile-{spot.row}-{spot.column}"
    class="plain tile"
    class.fixed={@is_fixed}
    aria-current={@is_selected}
    on.click={game.select(spot)}
  >
    <span class="sr-only">
      "Row {spot.row + 1}, column {spot.column + 1}{if @is_fixed { ", fixed" } else { "" }}: "
    </span>
    if @word is some(word) { <Face word={word} key={word}/> } else { <Bed spot={spot}/> }
  </button>
}

view Face(word: Str) {
  <span class="face">
    <Picture percent_bird={game.scale.place(word)?.percent_bird()}/>
    <span class="word">{word}</span>
  </span>
}

// An empty tile says how many words it could take, once it has a neighbor to go by.
view Bed(spot: Spot) {
  live outlook: Outlook? = if game.current.floor.neighbors(spot).is_empty() {
    none
  } else {
    game.current.floor.outlook(spot)
  }

  match @outlook {
    none => <span class="bed far"><span class="sr-only">"empty"</span></span>
    some(:open(words)) => <span class="bed">
      <b>{words.size}</b>
      if words.size == 1 { " word fits" } else { " words fit" }
    </span>
    some(:used_up(_)) => <span class="bed used-up"><Icon name={icons.layers_2}/>"used up"</span>
    some(:impossible) => <span class="bed impossible"><Icon name={icons.x}/>"impossible"</span>
  }
}
