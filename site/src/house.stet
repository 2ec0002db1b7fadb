// The dialog for choosing a room, which shows how far each floor has got.
import icons { Icon }
import widgets/dialog
import ./creature { Picture }
import ./game
import ./ladder { Scale }
import ./phrases
import ./puzzle { Puzzle }
import ./rooms { Room }
import ./saves

pub view House(on.close) {
  <dialog.Dialog class="house" aria-label="Floors" on.close={on.close()}>
    <header class="dialog-top">
      <h2>"Choose a floor"</h2>
      <button type="button" class="ghost icon" aria-label="Close" on.click={on.close()}>
        <Icon name={icons.x}/>
      </button>
    </header>
    <div class="rooms">
      for room in Room.all {
        <RoomCard
          room={room}
          on.click={
            game.enter(room)
            on.close()
          }
        />
      }
    </div>
  </dialog.Dialog>
}

view RoomCard(room: Room, ...button) {
  live puzzle = saves.puzzle_in(room)

  <button
    type="button"
    id="room-{room.name}"
    class="plain room"
    aria-current={room == game.room}
    autofocus={room == game.room}
    ...
  >
    <Miniature puzzle={@puzzle}/>
    <b>{room.title}</b>
    <small>
      if room == :courtyard { "Endless new floors" } else { "{@puzzle.fish()} to {@puzzle.bird()}" }
    </small>
    <small class="progress" class.done={@puzzle.floor.is_complete()}>
      {phrases.progress(@puzzle)}
    </small>
  </button>
}

view Miniature(puzzle: Puzzle) {
  live scale = Scale(puzzle.fish(), puzzle.bird())

  <span class="plinth">
    <span class="miniature" style.--columns="{puzzle.floor.shape.columns}">
      for spot in puzzle.floor.shape.spots() key (spot.row, spot.column) {
        <span>
          if puzzle.floor.tiles.get(spot) is some(word) {
            <Picture percent_bird={@scale.place(word)?.percent_bird()}/>
          }
        </span>
      }
    </span>
  </span>
}
