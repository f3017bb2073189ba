// Lemmas about how many beats the answers fill, and so how many knocks a bar takes.
import ./figure { Figure, fills, interlocks, landings }

pub spec fn beats_tapped(figure: Figure, knocks: [Int]) -> Int {
  range_list(0, figure.beats).count(beat => landings(figure, knocks, beat) > 0)
}

// Answers that interlock each fill as many beats as the figure has taps.
pub proof fn each_answer_counts(figure: Figure, knocks: [Int]) {
  require interlocks(figure, knocks)
  claim beats_tapped(figure, knocks) == knocks.size * figure.taps.size
  claim knocks.size * figure.taps.size <= figure.beats
  claim if fills(figure, knocks) { knocks.size * figure.taps.size == figure.beats }

  bar = range_list(0, figure.beats)
  prove every knock in knocks {
    bar.sum(beat => Int(figure.lands(knock, beat))) == figure.taps.size
  } by {
    taps_land_apart(figure, knock)
  }

  // The taps can be added up answer by answer, or beat by beat.
  sum_by_rows_or_columns(
    knocks,
    bar,
    (knock, beat) => Int(figure.lands(knock, beat)),
    knock => figure.taps.size,
    beat => Int(landings(figure, knocks, beat) > 0),
  )
}

// Wrapping around the bar never brings two of an answer's own taps together.
proof fn taps_land_apart(figure: Figure, knock: Int) {
  require figure.has_beat(knock)
  claim range_list(0, figure.beats).sum(beat => Int(figure.lands(knock, beat))) == figure.taps.size

  bar = range_list(0, figure.beats)

  // No beat has two of the taps.
  prove every beat in bar {
    figure.taps.sum(tap => Int(falls_on(figure, knock + tap, beat)))
      == Int(figure.lands(knock, beat))
  }

  // Each tap falls on just one beat.
  prove every tap in figure.taps {
    bar.sum(beat => Int(falls_on(figure, knock + tap, beat))) == 1
  } by {
    at = if knock + tap < figure.beats { knock + tap } else { knock + tap - figure.beats }
    sum_differs_at(bar, at, beat => Int(falls_on(figure, knock + tap, beat)), beat => 0)
  }

  sum_by_rows_or_columns(
    figure.taps,
    bar,
    (tap, beat) => Int(falls_on(figure, knock + tap, beat)),
    tap => 1,
    beat => Int(figure.lands(knock, beat)),
  )
}

// Whether a tick of the first two laps is on this beat.
spec fn falls_on(figure: Figure, tick: Int, beat: Int) -> Bool {
  tick == beat or tick == beat + figure.beats
}
