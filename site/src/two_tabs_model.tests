// Two tabs play the Doorstep at random, and the medals that they show are compared with a plain
// model, which keeps every attempt's help in one list.
import random
import test_tabs { BrowserTab, css, open_tab, wait }
import ./helpers { award, finish_a, finish_b, finish_c, flip_offer, hint_at, lay, standing, tile }
import ./words

with test_tabs

const fresh: List<Text> = ["", "", "DUCK", "", "", "", "BASS", "", "BUSK"]

data Position { attempt: Int, tiles: List<Text> }
data Steps { back: List<Position> = [], forward: List<Position> = [] }
data Taken { hints: Int = 0, offer: Bool = false }
data Result { taken: Taken, tiles: List<Text> }

type Model {
  now: Position = Position { attempt: 0, tiles: fresh },
  taken: List<Taken> = [Taken {}],
  steps: List<Steps> = [Steps {}, Steps {}],
  is_offering: Bool = true,
  results: List<Result> = [],
}

fn Taken.medal(self) -> Str {
  if @hints > 0 { "Bronze" } else if @offer { "Silver" } else { "Gold" }
}

fn Taken.count(self) -> Text {
  if @hints == 1 { "1 hint" } else { "{@hints} hints" }
}

fn Result.cost(self) -> Int {
  100 * (if @taken.hints > 0 { 1 + @taken.hints } else if @taken.offer { 1 } else { 0 })
    - Set.of(@tiles).size
}

fn Model.arrive(edit self, who: Int, position: Position) {
  @now = position
  @steps[1 - who] = Steps {}
  if not @now.tiles.has("") {
    @results.push(Result { taken: @taken[@now.attempt], tiles: @now.tiles })
  }
}

fn Model.move(edit self, who: Int, position: Position) {
  @steps[who] = Steps { back: @steps[who].back + [@now] }
  @arrive(who, position)
}

fn Model.put(edit self, who: Int, at: Int, word: Str) {
  var position = copy @now
  position.tiles[at] = word
  if word != "" and @is_offering { @taken[@now.attempt].offer = true }
  @move(who, position)
}

fn plain_choices(tiles: [Text], at: Int) -> List<Text> {
  beside = List
    .filled_by(9, other => other)
    .filter(other => (other / 3 - at / 3).abs() + (other % 3 - at % 3).abs() == 1)
  words.listed.filter(word => {
    beside.all(other => tiles[other] == "" or words.differences(word, tiles[other]) == 1)
      and tiles.count(laid => laid == word) < 2
  })
}

type Step = fill | singles | lift | hint | flip | start_over | undo | redo | reload

fn Model.make(edit self, tab: BrowserTab, who: Int, step: Step, goal: [Text]) {
  attempt = copy @now.attempt
  match step {
    :fill => {
      wanted = goal.flat_map(row => row.words().list().map(word => Text(word)))
      for at in 0..9 {
        if @now.tiles[at] != "" and @now.tiles[at] != wanted[at] { @lift(tab, who, at) }
      }

      for at in 0..9 {
        if @now.tiles[at] != "" { continue }
        lay(tab, at / 3, at % 3, wanted[at])
        @put(who, at, wanted[at])
      }
    }
    :singles => {
      var tiles = copy @now.tiles
      for at in 0..9 {
        if tiles[at] == "" and plain_choices(@now.tiles, at) is [word] {
          if plain_choices(tiles, at).has(word) { tiles[at] = word }
        }
      }

      tab.press("!")
      if tiles != @now.tiles {
        @taken[attempt].offer = true
        @move(who, Position { attempt, tiles })
      }
    }
    :lift => if @now.tiles[5] != "" { @lift(tab, who, 5) }
    :hint => if @now.tiles.find("") is some(at) {
      hint_at(tab, at / 3, at % 3)
      @taken[attempt].hints += 1
    }
    :flip => {
      flip_offer(tab)
      @is_offering = not @is_offering
      if @is_offering and @now.tiles.has("") { @taken[attempt].offer = true }
    }
    :start_over => if @now.tiles != fresh or @taken[attempt] != Taken {} {
      tab.click("Start over")
      @taken.push(Taken {})
      @move(who, Position { attempt: @taken.size - 1, tiles: fresh })
    }
    :undo => if @steps[who].back.pop() is some(position) {
      tab.click("Undo")
      @steps[who].forward.push(@now)
      @arrive(who, position)
    }
    :redo => if @steps[who].forward.pop() is some(position) {
      tab.click("Redo")
      @steps[who].back.push(@now)
      @arrive(who, position)
    }
    :reload => {
      tab.reload()
      @steps[who] = Steps {}
    }
  }
}

fn Model.lift(edit self, tab: BrowserTab, who: Int, at: Int) {
  tab.click(tile(at / 3, at % 3))
  tab.click("Lift")
  @put(who, at, "")
}

test "two tabs show each attempt's help, and the album ends with the first of the best finishes" {
  set_time_limit(120s)
  tabs = [open_tab("/"), open_tab("/")]
  var model = Model {}, rng = random.new(each(1, 2, 3)), who = 0
  choices = Step.all[..] + [Step.undo, Step.undo, Step.redo]
  for _ in 0..60 {
    if rng.below(6) == 0 { who = 1 - who }
    goal = [finish_a, finish_b, finish_c][rng.below(3)]
    model.make(tabs[who], who, choices[rng.below(choices.size)], goal)
    wait(50ms)
    taken = model.taken[model.now.attempt]
    for tab in tabs {
      if model.now.tiles.has("") {
        expect standing(tab) == "{taken.medal()} in reach, {taken.count()}"
      } else {
        expect award(tab) == "{taken.medal()}, {taken.count()}"
      }
    }
  }

  expect model.results.size > 1 and model.taken.size > 1
  best = model.results.sorted_by(result => result.cost())[0]
  for tab in tabs {
    tab.click("Album")
    tab.click(css(".open"))
    expect tab.texts(css(".plate .word")) == best.tiles
    expect tab.texts(css(".caption .award")) == ["{best.taken.medal()}, {best.taken.count()}"]
  }
}
