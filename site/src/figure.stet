// A tap figure on its looping bar, and what it means to fill that bar with shifted copies.
import json { Json }

// The taps are counted in beats from the knock that sets the figure off.
pub type Figure { pub readonly beats: Size, pub readonly taps: List<Size> }
  claim @taps.size > 0 and @taps[0] == 0
  claim every tap in @taps { tap < @beats }
  // allow(slow-guard): only this browser's own save is read, and the studio saves 36 taps at most.
  claim every later in 0..@taps.size {
    every earlier in 0..later { @taps[earlier] < @taps[later] }
  }

pub Figure is Json

// Returns none unless the taps begin at 0, rise, and stay inside the bar.
pub fn Figure.of(beats: Size, take taps: List<Size>) -> Figure? {
  claim if result is some(figure) { figure.beats == beats and figure.taps == taps }

  if taps.first() != 0 or taps.any(tap => tap >= beats) { return none }
  for at in 1..taps.size {
    if taps[..at].any(earlier => earlier >= taps[at]) { return none }
  }

  Figure { beats, taps }
}

// Reads a figure that's written like "x..x", with an x for each tap.
pub fn Figure.read(beats: Size, score: Str) -> Figure? {
  var taps = List<Size>()
  for at, mark in score.bytes {
    if mark == 'x' { taps.push(at) }
  }

  Figure.of(beats, taps)
}

// The number of beats from the first tap to the last, counting both.
pub fn Figure.length(self) -> Int { @taps[@taps.size - 1] + 1 }

// The number of silent beats between the first tap and the last.
pub fn Figure.rests(self) -> Int { @length() - @taps.size }

pub fn Figure.has_beat(self, beat: Int) -> Bool { 0 <= beat < @beats }

// The beats that the answer to a knock lands on, in the order that they're danced.
pub fn Figure.answer(self, knock: Int) -> List<Int> {
  require @has_beat(knock)
  claim result.size == @taps.size
  claim every i, tap in @taps { result[i] == (knock + tap) % @beats }
  claim every beat in 0..@beats { result.has(beat) == @lands(knock, beat) }

  @taps.map(tap => @shift(tap, knock))
}

fn Figure.shift(self, tap: Size, knock: Int) -> Int {
  beats_left = @beats - tap
  if knock < beats_left { knock + tap } else { knock - beats_left }
}

// Whether the answer to `knock` has a tap on `beat`.
pub fn Figure.lands(self, knock: Int, beat: Int) -> Bool {
  @taps.any(tap => @shift(tap, knock) == beat)
}

// How many of the answers to these knocks land on a beat.
pub spec fn landings(figure: Figure, knocks: [Int], beat: Int) -> Int {
  knocks.count(knock => figure.lands(knock, beat))
}

// The goal of the game: every beat of the bar is tapped once.
pub spec fn fills(figure: Figure, knocks: [Int]) -> Bool {
  (every knock in knocks { figure.has_beat(knock) })
    and (every beat in 0..figure.beats { landings(figure, knocks, beat) == 1 })
}

// No two of the answers land together.
pub spec fn interlocks(figure: Figure, knocks: [Int]) -> Bool {
  (every knock in knocks { figure.has_beat(knock) })
    and (every beat in 0..figure.beats { landings(figure, knocks, beat) <= 1 })
}

pub fn Figure.is_tapped(self, knocks: [Int], beat: Int) -> Bool {
  claim result == (landings(self, knocks, beat) > 0)

  knocks.any(knock => @lands(knock, beat))
}

// Whether the answer to one more knock would land only on empty beats.
pub fn Figure.has_room(self, knocks: [Int], knock: Int) -> Bool {
  require @has_beat(knock)
  claim if interlocks(self, knocks) { result == interlocks(self, knocks + [knock]) }

  for beat in @answer(knock) {
    if @is_tapped(knocks, beat) {
      prove landings(self, knocks + [knock], beat) > landings(self, knocks, beat)
      return false
    }
  }

  true
}

pub fn Figure.first_gap(self, knocks: [Int]) -> Int? {
  claim if result is some(gap) { @has_beat(gap) and landings(self, knocks, gap) == 0 }
  claim every beat in 0..(result else @beats) { landings(self, knocks, beat) > 0 }
  claim if result is none and interlocks(self, knocks) { fills(self, knocks) }

  for beat in 0..@beats {
    if not @is_tapped(knocks, beat) { return beat }
  }

  none
}
