// A figure that's being made up in the studio, and whether it can be played.
import ./counting { each_answer_counts }
import ./figure { Figure, fills }
import ./search { can_complete, completion }

pub const shortest_bar = 4
pub const longest_bar = 36
pub const fewest_knocks = 2
pub const most_knocks = 8

pub type BarLength = Size where shortest_bar <= it <= longest_bar
pub type Draft = Figure where shortest_bar <= it.beats <= longest_bar

pub const first_draft: Draft = Figure.of(12, [0]) else panic("the first draft is badly written")

// The figure with a tap on the first beat, and on each other one that's chosen.
fn tapping(beats: BarLength, is_chosen: pure fn(Size) -> Bool) -> Draft {
  claim result.beats == beats
  claim every beat: Size {
    result.taps.has(beat) == (beat == 0 or (beat < beats and is_chosen(beat)))
  }

  var taps: List<Size> = [0]
  for beat in 1..beats {
    if is_chosen(beat) { taps.push(beat) }
  }

  Figure.of(beats, taps) else panic("the taps rise from the first beat")
}

pub fn resized(draft: Draft, beats: BarLength) -> Draft {
  claim result.beats == beats
  claim every beat: Size {
    result.taps.has(beat) == (draft.taps.has(beat) and beat < beats)
  }

  tapping(beats, beat => draft.taps.has(beat))
}

// The first beat's tap can't be switched off.
pub fn switched(draft: Draft, chosen: Size) -> Draft {
  claim result.beats == draft.beats
  claim every beat in 0..draft.beats {
    (result.taps.has(beat) != draft.taps.has(beat)) == (beat == chosen and beat != 0)
  }

  tapping(draft.beats, beat => draft.taps.has(beat) != (beat == chosen))
}

pub type Verdict =
  | lone_tap
  | uneven
  | out_of_range(knocks: Int)
  | unfillable
  | playable(knocks: Int)

// The search comes last, since it could be slow on a bar that takes many knocks.
pub fn verdict_on(draft: Draft) -> Verdict {
  spec share = draft.beats / draft.taps.size
  spec is_even = draft.taps.size > 1 and draft.beats % draft.taps.size == 0
  claim match result {
    :lone_tap => draft.taps.size == 1
    :uneven => draft.taps.size > 1 and not is_even
    :out_of_range(knocks) => is_even and knocks == share and not 2 <= knocks <= 8
    :unfillable => is_even and 2 <= share <= 8 and not can_complete(draft, [])
    :playable(knocks) =>
      is_even and knocks == share and 2 <= knocks <= 8 and can_complete(draft, [])
  }

  (beats, taps) = (draft.beats, draft.taps.size)
  if taps == 1 { return :lone_tap }
  if beats % taps != 0 { return :uneven }
  knocks = beats / taps
  if not fewest_knocks <= knocks <= most_knocks { return :out_of_range(knocks) }
  if completion(draft, []) is none { :unfillable } else { :playable(knocks) }
}

pub fn is_playable(draft: Draft) -> Bool { verdict_on(draft) is :playable(_) }

// The studio says that a figure fills its bar exactly when it can, in 2 to 8 knocks. The one
// exception is a lone tap, which is asked for another, though it could fill a short bar.
pub proof fn verdict_is_true(draft: Draft, knocks: [Int]) {
  claim if draft.taps.size > 1 and fills(draft, knocks) and 2 <= knocks.size <= 8 {
    verdict_on(draft) == :playable(knocks.size)
  }

  claim if verdict_on(draft) is :playable(count) {
    2 <= count <= 8 and can_complete(draft, []) and if fills(draft, knocks) { knocks.size == count }
  }

  if fills(draft, knocks) { each_answer_counts(draft, knocks) }
}

pub data TapMove { from: Size, to: Size }

pub fn moved(draft: Draft, move: TapMove) -> Draft {
  claim result.beats == draft.beats
  claim every beat in 1..draft.beats {
    result.taps.has(beat) == (beat == move.to or (draft.taps.has(beat) and beat != move.from))
  }

  tapping(draft.beats, beat => beat == move.to or (draft.taps.has(beat) and beat != move.from))
}

// Whether this takes a tap other than the first to an empty beat, and the figure can then be
// played.
fn mends(draft: Draft, from: Size, to: Size) -> Bool {
  from != 0
    and draft.taps.has(from)
    and not draft.taps.has(to)
    and is_playable(moved(draft, TapMove { from, to }))
}

// The earliest tap that can be moved to mend the figure, and the earliest beat for it.
pub fn mending(draft: Draft) -> TapMove? {
  claim if result is some(move) { move.to < draft.beats and mends(draft, move.from, move.to) }
  claim every from in 0..draft.beats {
    every to in 0..draft.beats {
      if mends(draft, from, to) {
        result is some(move) and (move.from < from or (move.from == from and move.to <= to))
      }
    }
  }

  for from in 0..draft.beats {
    for to in 0..draft.beats {
      if mends(draft, from, to) { return TapMove { from, to } }
    }
  }

  none
}
