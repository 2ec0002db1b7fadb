// The album, as it's shown: a card for each finish, which opens to show its words.
import icons { Icon }
import viewport
import ./album_store
import ./board { Plate }
import ./finish { Finish }
import ./game
import ./house { Miniature }
import ./medallion { Award }
import ./phrases
import ./rooms { Room }
import ./titled_dialog { TitledDialog }

const card_width = 190

pub view AlbumDialog(on.close) {
  var opened_name: Text? = none

  // Hundreds of floors are too many to draw, so they're dealt into rows, and only the rows near the
  // screen are drawn.
  live columns = (viewport.width / card_width).clamp(2, 5)
  live courtyard = album_store.album.courtyard()

  fn play(finish: Finish) {
    game.play_again(finish)
    on.close()
  }

  <TitledDialog title="Album" width_rem={62} on.close={on.close()}>
    <section aria-label="The nine rooms" style.--across="{@columns}">
      <div class="shelf">
        for room in Room.all if room != :courtyard {
          if album_store.album.best(room.name) is some(finish) {
            <Card
              finish={finish}
              on.open={@opened_name = finish.floor_name()}
              on.play={play(finish)}
            />
          } else {
            <Blank room={room}/>
          }
        }
      </div>
    </section>
    <section aria-label="Courtyard floors" style.--across="{@columns}">
      <h3>"From the Courtyard " <small>{@courtyard.size.with_noun("floor", "floors")}</small></h3>
      if @courtyard.is_empty() {
        <p class="muted">"Every floor that you finish there is kept."</p>
      }
      for row in 0..@courtyard.size.ceil_div(@columns) row_height 320 {
        <div class="shelf">
          for finish in @courtyard[row * @columns..min((row + 1) * @columns, @courtyard.size)]
              key finish.floor_name() {
            <Card
              finish={finish}
              on.open={@opened_name = finish.floor_name()}
              on.play={play(finish)}
            />
          }
        </div>
      }
    </section>
  </TitledDialog>
  if @opened_name is some(floor_name) and album_store.album.best(floor_name) is some(finish) {
    <CloseUp finish={finish} on.close={@opened_name = none} on.play={play(finish)}/>
  }
}

fn name_of(finish: Finish) -> Text { "{finish.room.title}, {phrases.ends(finish.puzzle)}" }

view Card(finish: Finish, on.open, on.play) {
  <article class="page-card" aria-label={name_of(finish)}>
    <button type="button" class="plain open" aria-haspopup="dialog" on.click={on.open()}>
      <Miniature puzzle={finish.puzzle}/>
      if finish.room == :courtyard {
        <b>{phrases.ends(finish.puzzle)}</b>
        <small>"{finish.puzzle.floor.shape.rows} by {finish.puzzle.floor.shape.columns}"</small>
      } else {
        <b>{finish.room.title}</b>
        <small>{phrases.ends(finish.puzzle)}</small>
      }
    </button>
    <Merits finish={finish}/>
    <PlayAgain finish={finish} on.click={on.play()}/>
  </article>
}

view Blank(room: Room) {
  <article class="page-card blank" aria-label={room.title}>
    <b>{room.title}</b>
    <small>"Not finished yet"</small>
  </article>
}

view Merits(finish: Finish) {
  <Award help={finish.help}/>
  <small>{phrases.different_words(finish)}</small>
}

view PlayAgain(finish: Finish, ...button) {
  <button type="button" class="small again" aria-label="Play again: {name_of(finish)}" ...>
    <Icon name={icons.rotate_ccw}/>
    "Play again"
  </button>
}

view CloseUp(finish: Finish, on.close, on.play) {
  <TitledDialog title={name_of(finish)} width_rem={44} on.close={on.close()}>
    <Plate puzzle={finish.puzzle}/>
    <footer class="caption">
      <Merits finish={finish}/>
      <PlayAgain finish={finish} on.click={on.play()}/>
    </footer>
  </TitledDialog>
}
