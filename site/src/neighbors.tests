test "each neighbor's figure is longer and gappier than the one below" {
  for floor in 2..=floor_count {
    (below, above) = (living_on(floor - 1).round.figure, living_on(floor).round.figure)
    expect above.length() > below.length()
    expect above.rests() > below.rests()
    expect above.beats >= below.beats

    // There are eight colors and letters for the answers.
    expect above.beats / above.taps.size <= 8
  }
}

test "following the hints fills each neighbor's bar, wherever the first knock falls" {
  for floor in floors() {
    figure = living_on(floor).round.figure
    for first in 0..figure.beats {
      var round = copy living_on(floor).round
      expect round.knock(first) == :answered
      while round.hint() is some(beat) { expect round.knock(beat) == :answered }

      landed = round.knocks.flat_map(knock => figure.taps.map(tap => (knock + tap) % figure.beats))
      expect landed.sorted() == List.filled_by(figure.beats, beat => Int(beat))
    }
  }
}

test "every floor has a second knock that fits and still leads nowhere" {
  for floor in floors() {
    var traps = 0
    for second in 0..living_on(floor).round.figure.beats {
      var round = copy living_on(floor).round
      _ = round.knock(0)
      if round.knock(second) == :answered and round.status() == :dead_end { traps += 1 }
    }

    expect traps > 0
  }
}
