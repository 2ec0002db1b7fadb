// The sentences that the page puts together.
import ./finish { Finish }
import ./floor { Refusal }
import ./hints { Advice }
import ./ladder { Distances }
import ./medals { Help }
import ./puzzle { Puzzle, Tally }
import ./verdict { Verdict }
import ./words

// Joins words as in "BASS, BACK and BUSK". One that's on two tiles is named once.
pub fn in_prose(items: [Text]) -> Text {
  var names = List<Text>()
  for item in items {
    if not names.has(item) { names.push(item) }
  }

  last = names.pop() else return ""
  if names.is_empty() { last } else { "{names.join(", ")} and {last}" }
}

pub fn why_refused(refusal: Refusal, word: Str) -> Text {
  match refusal {
    :off_the_floor => "That tile isn't on this floor."
    :fixed => "This tile is fixed."
    :unlisted if word.size < words.word_length => "Every word has four letters."
    :unlisted => "{word} isn't in the word list."
    :clashes(neighbor) if neighbor == word => "{word} is right next door. Change one letter of it."
    :clashes(neighbor) =>
      "{word} differs from {neighbor} in {words.differences(word, neighbor)} places, not one."
    :used_up => "{word} is already on the floor twice."
  }
}

pub fn spell_out(advice: Advice) -> Text {
  match advice {
    :lay(_, word) => "The floor can still be finished, with {word} on this tile."
    :lift(_, word, is_hopeless, is_enough) => {
      trouble = if is_hopeless {
        "The floor can't be finished as it stands."
      } else {
        "No way to finish from here has turned up."
      }

      remedy = if is_enough {
        "Lift {word}, and there is a way."
      } else {
        "Start by lifting {word}."
      }

      "{trouble} {remedy}"
    }
  }
}

pub fn tiles_laid(count: Int) -> Text { "Laid {count.with_noun("tile", "tiles")}." }

pub fn whereabouts(distances: Distances?, fish: Str, bird: Str) -> Text {
  Distances { from_fish, from_bird } =
    distances else return "No ladder leads here, so it stays an egg."
  if from_fish == 0 { return "All fish, and {steps(from_bird)} from {bird}." }
  if from_bird == 0 { return "All bird, and {steps(from_fish)} from {fish}." }
  "{steps(from_fish)} from {fish}, and {from_bird} from {bird}."
}

pub fn ends(puzzle: Puzzle) -> Text { "{puzzle.fish()} to {puzzle.bird()}" }

pub fn progress(tally: Tally) -> Text {
  if tally.laid == tally.total { "Finished" } else { "{tally.laid} of {tally.total} laid" }
}

pub fn hints_taken(help: Help) -> Text {
  if help.is_recorded { help.hints.with_noun("hint", "hints") } else { "help not recorded" }
}

pub fn different_words(finish: Finish) -> Text { "{finish.different_words()} different words" }

pub fn announce(verdict: Verdict) -> Text {
  match verdict {
    :kept => "The album kept this finish."
    :unsaved => "This finish couldn't be saved on this device."
    :equaled(other) => "Not kept. The album has an equal finish: {merits(other)}."
    :beaten(other) => "Not kept. The album has a better finish: {merits(other)}."
    :missing => "This finish isn't in the album."
  }
}

fn merits(finish: Finish) -> Text {
  "{finish.help.medal().name}, {hints_taken(finish.help)}, {different_words(finish)}"
}

fn steps(count: Int) -> Text { count.with_noun("step", "steps") }

expect in_prose(["BASS"]) == "BASS"
expect in_prose(["BASS", "BACK", "BASS", "BUSK"]) == "BASS, BACK and BUSK"
