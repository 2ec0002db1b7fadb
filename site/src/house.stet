// The dialog for choosing a room, which shows how far each floor has got.
import ./album_store
import ./creature { Picture }
import ./game
import ./ladder { Scale }
import ./medallion { Medallion }
import ./phrases
import ./puzzle { Puzzle }
import ./rooms { Room }
import ./saves
import ./titled_dialog { TitledDialog }

pub view House(on.close) {
  <TitledDialog title="Choose a floor" width_rem={62} on.close={on.close()}>
    <div class="rooms">
      for room in Room.all {
        <RoomCard
          room={room}
          on.click={
            game.enter(room)
            on.close()
          }
        />
      }
    </div>
  </TitledDialog>
}

view RoomCard(room: Room, ...button) {
  live puzzle = saves.puzzle_in(room)
  live medal = album_store.album.best(room.name).map(finish => finish.help.medal())

  <button
    type="button"
    id="room-{room.name}"
    class="plain room"
    aria-current={room == game.room}
    autofocus={room == game.room}
    ...
  >
    <Miniature puzzle={@puzzle}/>
    <b>{room.title}</b>
    <small>
      if room == :courtyard { "Endless new floors" } else { {phrases.ends(@puzzle)} }
    </small>
    <small class="tally" class.done={@puzzle.floor.is_complete()}>
      {phrases.progress(@puzzle.tally())}
    </small>
    if @medal is some(medal) {
      <span class="best"><Medallion medal={medal}/>{medal.title}</span>
    }
  </button>
}

pub view Miniature(puzzle: Puzzle) {
  live scale = Scale(puzzle.fish(), puzzle.bird())

  <span class="plinth">
    <span class="miniature" style.--columns="{puzzle.floor.shape.columns}">
      for spot in puzzle.floor.shape.spots() key (spot.row, spot.column) {
        <span>
          if puzzle.floor.tiles.get(spot) is some(word) {
            <Picture percent_bird={@scale.distances(word)?.percent_bird()}/>
          }
        </span>
      }
    </span>
  </span>
}
