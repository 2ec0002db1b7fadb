// The dialog that explains the puzzle.
import widgets/shortcuts
import ./creature { Picture }
import ./keys
import ./medallion { Medallion }
import ./medals { Medal }
import ./titled_dialog { TitledDialog }
import ./words

pub view HowToPlay(on.close) {
  <TitledDialog title="How to play" width_rem={36} on.close={on.close()}>
    <ul>
      <li>
        "Fill each empty tile with one of the {words.listed.size.with_commas()} listed words. "
        "Tiles with a dark label are fixed."
      </li>
      <li>
        "Tiles that share an edge must differ in " <b>"exactly one position"</b>
        ", as FISH and FIST do."
      </li>
      <li>"A word may appear " <b>"twice at most"</b> "."</li>
      <li>
        "A tile is marked " <b>"impossible"</b> " when no listed word fits its neighbors, and "
        <b>"used up"</b> " when each word that fits is already down twice."
      </li>
      <li>"Every floor can be finished, and any way that keeps the rules counts."</li>
      <li>
        <b>"Fill singles"</b>
        " lays the word on each tile that says “1 word fits”, as one move. It looks no further than "
        "those counts. If two of the words can't both be laid, the later tile stays empty."
      </li>
    </ul>
    <Metamorphosis/>
    <Medals/>
    <h3>"Keys"</h3>
    <p>
      "Arrows move over the floor. Type a word and press Enter to lay it, or Backspace to lift one."
    </p>
    <shortcuts.Sheet commands={keys.commands}/>
  </TitledDialog>
}

view Medals() {
  <h3>"Medals"</h3>
  <ul class="medals">
    for medal in Medal.all {
      <li><Medallion medal={medal}/> <span><b>{medal.title}</b> " is {medal.terms}."</span></li>
    }
  </ul>
  <p>
    "You use the offer by laying a word while “Show the words that fit” is on, or by turning it on "
    "over an unfinished floor. So for gold, turn it off before your first word. Fill singles uses "
    "the offer too, even while it's off. The counts and marks on empty tiles are free."
  </p>
  <p>
    "Lifting and Undo don't take help back. Start over, a new cut and Play again each begin a new "
    "attempt, with none taken."
  </p>
}

view Metamorphosis() {
  var percent = 50

  <div class="metamorphosis">
    <div class="specimen"><Picture percent_bird={@percent}/></div>
    <div>
      <p>
        "A creature shows how many one-letter steps its word is from the fish and from the bird. "
        "The nearer the bird, the more its fins are wings."
      </p>
      <label>
        "{@percent}% bird"
        <input type="range" min="0" max="100" value={edit @percent}/>
      </label>
    </div>
  </div>
}
