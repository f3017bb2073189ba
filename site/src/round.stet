// One round of the game: a neighbor's figure, and the knocks that have been made so far.
import ./counting { beats_tapped, each_answer_counts }
import ./figure { Figure, fills, interlocks, landings }
import ./search { can_come_first, can_complete, completion }

pub type Status = open | dead_end | complete

// What came of a knock or a nudge. Unless it was answered, nothing has changed.
pub type Reply = answered | clash | stopped

pub table Nudge | step: Int {
  earlier       | -1
  later         | 1
}

pub type Round { pub readonly figure: Figure, pub readonly knocks: List<Int> }
  // The figure can fill its bar exactly.
  claim can_complete(@figure, [])
  // No two answers ever land together.
  claim interlocks(@figure, @knocks)
  // Only the last knock can have made a dead end, so taking it back always gets out of one.
  claim every made in 0..@knocks.size { can_complete(@figure, @knocks[..made]) }

// Returns none for a figure that can't fill its bar, so that such a figure can't be played.
pub fn Round.of(take figure: Figure) -> Round? {
  claim (result is not none) == can_complete(figure, [])
  claim if result is some(round) { round.figure == figure and round.knocks.is_empty() }

  _ = try completion(figure, [])
  Round { figure, knocks: [] }
}

// The round that these knocks would have made, if they fill the bar. They may be any numbers at
// all.
pub fn Round.filled_by(take figure: Figure, take knocks: List<Int>) -> Round? {
  claim (result is not none) == fills(figure, knocks)
  claim if result is some(round) { round.figure == figure and round.knocks == knocks }

  if not knocks.all(knock => figure.has_beat(knock)) { return none }
  for beat in 0..figure.beats {
    if knocks.count(knock => figure.lands(knock, beat)) != 1 { return none }
  }

  prove every made in 0..=knocks.size { can_complete(figure, knocks[..made]) } by {
    prove fills(figure, knocks[..made] + knocks[made..])
  }

  Round { figure, knocks }
}

// Whether play could have made these knocks in this order: no clash, and none after a dead end.
pub spec fn can_be_played(figure: Figure, knocks: [Int]) -> Bool {
  interlocks(figure, knocks)
    and every made in 0..knocks.size { can_complete(figure, knocks[..made]) }
}

// The round that these knocks would make from an empty bar. They may be any numbers at all.
pub fn Round.replayed(self, knocks: [Int]) -> Round? {
  claim (result is not none) == can_be_played(@figure, knocks)
  claim if result is some(round) { round.figure == @figure and round.knocks == knocks }

  var round = Round { figure: @figure, knocks: [] }
  for made, beat in knocks {
    invariant round.figure == @figure and round.knocks == knocks[..made]

    // If all of the knocks can be played, then so can this one.
    prove if can_be_played(@figure, knocks) {
      interlocks(@figure, knocks[..made] + [beat]) and landings(@figure, knocks[..made], beat) == 0
    } by {
      prove knocks == knocks[..made] + [beat] + knocks[made + 1..]
      prove if @figure.has_beat(beat) { @figure.lands(beat, beat) }
    }

    if not @figure.has_beat(beat) or round.knock(beat) != :answered { return none }
  }

  round
}

pub fn Round.status(self) -> Status {
  claim (result == :complete) == fills(@figure, @knocks)
  claim (result == :dead_end) == (not can_complete(@figure, @knocks))
  claim never panics except ["deep recursion"]
  claim terminates

  if completion(@figure, @knocks) is none { return :dead_end }
  if @figure.first_gap(@knocks) is none { :complete } else { :open }
}

pub fn Round.knock(edit self, beat: Int) -> Reply {
  require @figure.has_beat(beat)
  claim @figure == old @figure
  claim (result == :stopped) == (old @status() != :open)
  claim if result != :stopped {
    (result == :answered) == interlocks(@figure, old @knocks + [beat])
  }

  claim if result == :answered { @knocks == old @knocks + [beat] } else { @knocks == old @knocks }

  if @status() != :open { return :stopped }
  if not @figure.has_room(@knocks, beat) { return :clash }
  @knocks.push(beat)
  :answered
}

pub fn Round.can_nudge(self) -> Bool {
  claim result == (@knocks.size > 0 and not fills(@figure, @knocks))

  not @knocks.is_empty() and @figure.first_gap(@knocks) is not none
}

// The beat beside the latest knock, around the bar.
fn Round.beside_latest(self, way: Nudge) -> Int {
  require @knocks.size > 0
  spec latest = @knocks[@knocks.size - 1]
  spec last_beat = @figure.beats - 1
  claim match way {
    :earlier => result == if latest == 0 { last_beat } else { latest - 1 }
    :later => result == if latest == last_beat { 0 } else { latest + 1 }
  }

  (@knocks[@knocks.size - 1] + way.step).floor_mod(@figure.beats)
}

// The round's knocks, with the latest moved by one beat.
pub spec fn nudged(round: Round, way: Nudge) -> [Int] {
  if round.knocks.is_empty() { return [] }
  round.knocks[..round.knocks.size - 1] + [round.beside_latest(way)]
}

// Unlike a knock, a nudge can be made at a dead end.
pub fn Round.nudge(edit self, way: Nudge) -> Reply {
  claim (result == :stopped) == (not old @can_nudge())
  claim if result != :stopped {
    (result == :answered) == interlocks(@figure, nudged(old self, way))
  }

  claim if result == :answered { @knocks == nudged(old self, way) } else { self == old self }

  // Whatever comes of it, no knock is added or lost, no other moves, and the figure is the same.
  claim @figure == old @figure and @knocks.size == old @knocks.size
  claim every voice in 0..@knocks.size - 1 { @knocks[voice] == (old @knocks)[voice] }

  if not @can_nudge() { return :stopped }
  latest = @knocks.size - 1
  beat = @beside_latest(way)
  if not @figure.has_room(@knocks[..latest], beat) { return :clash }
  @knocks[latest] = beat
  :answered
}

pub fn Round.take_back(edit self) {
  claim @figure == old @figure
  claim @knocks == (old @knocks)[..max(0, old @knocks.size - 1)]
  claim can_complete(@figure, @knocks)

  _ = @knocks.pop()
}

pub fn Round.start_over(edit self) {
  claim @figure == old @figure and @knocks.is_empty()

  @knocks.clear()
}

pub fn Round.beats_filled(self) -> Int {
  claim result == beats_tapped(@figure, @knocks)

  proof each_answer_counts(@figure, @knocks)
  @knocks.size * @figure.taps.size
}

// Every way of filling the bar from here takes this many more knocks.
pub fn Round.knocks_to_go(self) -> Int {
  claim every more: List<Int> {
    if fills(@figure, @knocks + more) { more.size == result }
  }

  prove every more: List<Int> {
    if fills(@figure, @knocks + more) {
      @knocks.size + more.size == @figure.beats / @figure.taps.size
    }
  } by {
    each_answer_counts(@figure, @knocks + more)
  }

  @figure.beats / @figure.taps.size - @knocks.size
}

// A knock that leads on to a full bar.
pub fn Round.hint(self) -> Int? {
  claim (result is not none) == (@status() == :open)
  claim if result is some(beat) {
    @figure.has_beat(beat) and can_complete(@figure, @knocks + [beat])
  }

  if @status() != :open { return none }
  more = try completion(@figure, @knocks)
  proof can_come_first(@figure, @knocks, more, 0)
  more[0]
}

// Which answer taps at this tick of the clock, counting from the first that was knocked. The ticks
// go on past the end of the bar, and every lap is the same.
pub fn Round.tapper(self, tick: Size) -> Size? {
  spec beat = tick % @figure.beats
  claim if result is some(voice) { voice < @knocks.size }
  claim every voice, knock in @knocks { (result == voice) == @figure.lands(knock, beat) }

  // No two answers land together, so the first one that's found is the only one.
  prove every later in 0..@knocks.size {
    every earlier in 0..later {
      not (@figure.lands(@knocks[earlier], beat) and @figure.lands(@knocks[later], beat))
    }
  } by {
    prove landings(@figure, @knocks[..later], beat) + landings(@figure, @knocks[later..], beat) <= 1
  }

  @knocks.find_where(knock => @figure.lands(knock, tick % @figure.beats))
}

// The beats on which the answer to this knock would land together with an earlier one.
pub fn Round.clashes(self, knock: Int) -> List<Int> {
  require @figure.has_beat(knock)
  claim every beat in 0..@figure.beats {
    result.has(beat) == (@figure.lands(knock, beat) and landings(@figure, @knocks, beat) > 0)
  }

  claim every beat in result { @figure.has_beat(beat) }

  @figure.answer(knock).filter(beat => @figure.is_tapped(@knocks, beat))
}

// The empty beats that no answer can reach without a clash. A dead end may have none of these yet.
pub fn Round.stranded(self) -> List<Int> {
  claim every beat in 0..@figure.beats { result.has(beat) == @is_stranded(beat) }
  claim every beat in result { @figure.has_beat(beat) }
  claim result.all_distinct(beat => beat)

  List.filled_by(@figure.beats, beat => Int(beat)).filter(beat => @is_stranded(beat))
}

fn Round.is_stranded(self, beat: Int) -> Bool {
  spec can_be_reached = any knock in 0..@figure.beats {
    @figure.lands(knock, beat) and interlocks(@figure, @knocks + [knock])
  }

  claim result == (landings(@figure, @knocks, beat) == 0 and not can_be_reached)

  if @figure.is_tapped(@knocks, beat) { return false }
  for knock in 0..@figure.beats {
    if @figure.lands(knock, beat) and @figure.has_room(@knocks, knock) { return false }
  }

  true
}
