// What's shown when the last tile is down.
import icons { Icon }
import ./game
import ./medallion { Award }
import ./rooms { Room }
import ./saves

pub view Finale() {
  live tiles = game.current.floor.tiles
  live next_room =
    Room.all.first_where(room => not saves.puzzle_in(room).floor.is_complete()) else Room.courtyard

  <section class="finale" aria-label="Finished" tabindex="-1" autofocus>
    <h3>"Fins into wings!"</h3>
    <Award help={game.attempt.help}/>
    <p>
      "{game.fish} became {game.bird} across {@tiles.size} tiles, "
      "in {Set.of(@tiles.values()).size} different words."
    </p>
    if @next_room != game.room {
      <button type="button" class="primary" on.click={game.enter(@next_room)}>
        "On to {@next_room.title}"
        <Icon name={icons.arrow_right}/>
      </button>
    }
  </section>
}
