// What's shown when the last tile is down.
import icons { Icon }
import ./album_store
import ./finish { Finish }
import ./game
import ./medallion { Award }
import ./phrases
import ./rooms { Room }
import ./saves

pub view Finale(finish: Finish) {
  live next_room = saves.first_unfinished_room() else Room.courtyard
  live verdict = phrases.announce(album_store.verdict_on(finish))

  <section class="finale" aria-label="Finished" tabindex="-1" autofocus>
    <h3>"Fins into wings!"</h3>
    <Award help={finish.help}/>
    <p>
      "{game.fish} became {game.bird} across {finish.puzzle.floor.tiles.size} tiles, "
      "in {phrases.different_words(finish)}."
    </p>
    <div class="verdict">{@verdict}</div>
    if @next_room != game.room {
      <button type="button" class="primary" on.click={game.enter(@next_room)}>
        "On to {@next_room.title}"
        <Icon name={icons.arrow_right}/>
      </button>
    }
  </section>
}
