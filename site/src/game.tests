// Plays the page beside a plain model of README.md's rules, which shares none of the game's code.
// It checks what no claim covers: that the handlers make the right moves, and the page shows them.
import test_tabs { BrowserTab, css, open_tab }
import ./playing { broom, go_to, heading, label_of, said, saved }

table Home | floor: Int | tenant: Str   | beats: Int {
  pip      | 1          | "Little Pip"  | 6
  okafor   | 2          | "Mrs. Okafor" | 12
}

fn taps_in(home: Home) -> List<Int> {
  if home == :pip { [0, 1] } else { [0, 2] }
}

type Beat = Int where 0 <= it < 12

// Knocks at random would seldom fill a bar, so `finish` makes the right ones, with no hint.
type Move = knock_on(Beat) | earlier | later | undo | restart | hint | enter(Home) | reload | finish
type Moves = List<Move> where it.size <= 10

data Model {
  home: Home = :pip,
  knocks: List<Int> = [],
  // The hints and dead ends since the fresh start.
  slips: Int = 0,
  // Words from the hint or the refusal that's on show.
  remark: Text? = none,
  // Each floor that has been finished, and the slips that it took.
  finishes: List<(Home, Int)> = [],
  // The floor, knocks and slips after each move that has been made.
  history: List<(Home, List<Int>, Int)> = [],
}

fn landed(home: Home, knocks: [Int]) -> List<Int> {
  knocks.flat_map(made => taps_in(home).map(tap => (made + tap) % home.beats))
}

fn fits(home: Home, knocks: [Int]) -> Bool {
  Set.of(landed(home, knocks)).size == landed(home, knocks).size
}

// Tries each beat from `next` on, with a knock and without.
fn filling(home: Home, knocks: [Int], next: Int = 0) -> List<Int>? {
  if not fits(home, knocks) { return none }
  if landed(home, knocks).size == home.beats { return copy knocks }
  if next == home.beats { return none }
  if filling(home, knocks + [next], next + 1) is some(all) { return all }
  filling(home, knocks, next + 1)
}

fn Model.is_full(self) -> Bool { landed(@home, @knocks).size == @home.beats }
fn Model.is_stuck(self) -> Bool { filling(@home, @knocks) is none }

fn Model.is_half_played(self) -> Bool { not @is_full() and (@knocks.size > 0 or @slips > 0) }
fn Model.note_move(edit self) { @history.push((@home, @knocks, @slips)) }

fn Model.afresh(self, home: Home) -> Model {
  Model { home, finishes: @finishes, history: @history }
}

fn Model.back_at(self, home: Home) -> Model {
  (_, knocks, slips) = @history.last_where(move => move.0 == home) else return @afresh(home)
  left = Model { ..@afresh(home), knocks, slips }
  if left.is_half_played() { left } else { @afresh(home) }
}

// Returns none if the page opens above these two floors.
fn Model.opening(self) -> Home? {
  if @history.last() is some(move) and @back_at(move.0).is_half_played() { return move.0 }
  Home.all.first_where(home => not @finishes.any(finish => finish.0 == home))
}

fn Model.knock_on(edit self, tab: BrowserTab, beat: Int) {
  playing.knock(tab, [beat + 1])
  if @is_full() or @is_stuck() { return }
  if not fits(@home, @knocks + [beat]) {
    @remark = if @knocks.has(beat) { "already knocked" } else { "would land together" }
    return
  }

  @knocks.push(beat)
  @remark = none
  if @is_stuck() { @slips += 1 }
  if @is_full() { @finishes.push((@home, @slips)) }
  @note_move()
}

fn Model.can_nudge(self) -> Bool { @knocks.size > 0 and not @is_full() }

fn Model.nudge_by(edit self, tab: BrowserTab, key: Str, shift: Int) {
  aimed_at = broom(tab)
  stored = saved(tab)
  tab.press(key)
  if @can_nudge() {
    var moved = @knocks
    beat = ((moved.pop() else panic("there's a knock")) + shift + @home.beats) % @home.beats
    moved.push(beat)
    if fits(@home, moved) {
      expect broom(tab) == "{beat + 1}"
      @knocks = moved
      @remark = none
      if @is_stuck() { @slips += 1 }
      return @note_move()
    }

    expect broom(tab) == aimed_at
    @remark = "No room to nudge it there."
  }

  expect saved(tab) == stored
}

fn Model.make(edit self, tab: BrowserTab, move: Move) {
  match move {
    :knock_on(beat) => @knock_on(tab, beat % @home.beats)
    :earlier => @nudge_by(tab, "e", -1)
    :later => @nudge_by(tab, "l", 1)
    :undo => {
      tab.press("z")
      if @knocks.pop() is not none { @note_move() }
      @remark = none
    }
    :restart => {
      tab.press("r")
      is_move = @knocks.size > 0 or @slips > 0
      self = @afresh(@home)
      if is_move { @note_move() }
    }
    :hint => {
      tab.press("h")
      if @is_full() or @is_stuck() { return }
      beat = broom(tab).to_int() else panic("the broom has no number")
      expect filling(@home, @knocks + [beat - 1]) is not none
      @remark = "{@home.tenant} whispers: try beat {beat}."
      @slips += 1
      @note_move()
    }
    :enter(home) => {
      go_to(tab, home.floor)
      if home != @home { self = @back_at(home) }
    }
    :reload => {
      tab.reload()
      tab.click("Still")
      if @opening() is none {
        expect heading(tab) == "Mr. Finch Floor 3"
        go_to(tab, 1)
      }

      self = @back_at(@opening() else :pip)
    }
    :finish => if filling(@home, @knocks) is some(all) {
      for beat in all[@knocks.size..] { @knock_on(tab, beat) }
    }
  }
}

fn Model.expect_shown(self, tab: BrowserTab) {
  expect heading(tab) == "{@home.tenant} Floor {@home.floor}"

  var letters = List<Text>.filled(@home.beats, ".")
  for voice, made in @knocks {
    for beat in landed(@home, [made]) { letters[beat] = "ABCDEF"[voice..voice + 1] }
  }

  expect tab.texts(css(".tile text")).map(letter_or_dot) == letters

  line = said(tab)
  expect line.contains(@words())
  expect line.contains("No room") == @words().contains("No room")
  expect line.contains("star") == (@is_full() and @slips == 0)
}

// An empty tile has its number on it, or a question mark.
fn letter_or_dot(mark: Text) -> Text {
  if mark[0] is 'A'..='Z' { mark } else { "." }
}

fn Model.words(self) -> Text {
  if @is_full() { return "Every beat, once." }
  if @is_stuck() and @remark is some(refusal) { return "{refusal} Dead end" }
  if @is_stuck() { return "Dead end" }
  if @remark is some(remark) { return remark }
  if @knocks.is_empty() { return "Knock on any beat" }
  "{landed(@home, @knocks).size} of {@home.beats} beats filled."
}

// Someone with no keyboard can make every move that would change the round, and no other.
fn Model.expect_offered(self, tab: BrowserTab) {
  is_open = not @is_full() and not @is_stuck()
  expect tab.is_enabled("Knock now") == is_open and tab.is_enabled("Hint") == is_open
  expect tab.is_enabled("Earlier") == @can_nudge() and tab.is_enabled("Later") == @can_nudge()
  expect tab.is_enabled("Take back") == (@knocks.size > 0)
  expect tab.is_enabled("Start over") == (@knocks.size > 0 or @slips > 0)
}

fn Model.expect_kept(self, tab: BrowserTab) {
  for home in Home.all {
    standing = if @finishes.has((home, 0)) {
      ", starred"
    } else if @finishes.any(finish => finish.0 == home) {
      ", finished"
    } else {
      ""
    }

    expect label_of(tab, home.floor) == "Floor {home.floor}, {home.tenant}{standing}"
  }
}

test "the page agrees with a plain model of the rules" (moves: Moves) with test_tabs {
  set_time_limit(120s)
  tab = open_tab("/")
  tab.click("Still")
  var model = Model {}

  // Finishing at the end brings out whether the star could still be won.
  for move in moves + [Move.undo, Move.finish] {
    model.make(tab, move)
    model.expect_shown(tab)
    model.expect_offered(tab)
    if model.is_full() { model.expect_kept(tab) }
  }
}
