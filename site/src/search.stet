// Finds out whether a bar can still be filled. It's proved to miss no way of doing so.
import ./figure { Figure, fills, interlocks, landings }

// Whether any further knocks at all would fill the bar.
pub spec fn can_complete(figure: Figure, knocks: [Int]) -> Bool {
  any more: List<Int> { fills(figure, knocks + more) }
}

// Returns further knocks that fill the bar, or none if there aren't any. Some answer has to land on
// the first empty beat, so it's enough to try each one that does.
pub fn completion(figure: Figure, knocks: [Int]) -> List<Int>? {
  proved require interlocks(figure, knocks)
  claim if result is some(more) { fills(figure, knocks + more) }
  claim if result is none { not can_complete(figure, knocks) }
  claim terminates

  // Each call fills the first gap, so the next gap is further along the bar.
  decreases figure.beats - (figure.first_gap(knocks) else figure.beats)

  gap = figure.first_gap(knocks) else return some([])
  for knock in 0..figure.beats {
    invariant every tried in 0..knock {
      not (figure.lands(tried, gap) and can_complete(figure, knocks + [tried]))
    }

    if not figure.lands(knock, gap) { continue }
    if not figure.has_room(knocks, knock) {
      proof clash_is_final(figure, knocks + [knock])
      continue
    }

    if completion(figure, knocks + [knock]) is some(more) { return [knock] + more }
  }

  prove every more: List<Int> { not fills(figure, knocks + more) } by {
    if fills(figure, knocks + more) { gap_can_come_first(figure, knocks, more, gap) }
  }

  none
}

// Once two answers land together, no later knock can mend it.
pub proof fn clash_is_final(figure: Figure, knocks: [Int]) {
  require not interlocks(figure, knocks)
  claim not can_complete(figure, knocks)
}

// The order of the knocks doesn't matter, so the one that fills a given gap might as well be next.
proof fn gap_can_come_first(figure: Figure, knocks: [Int], more: [Int], gap: Int) {
  require fills(figure, knocks + more), figure.has_beat(gap), landings(figure, knocks, gap) == 0
  claim any knock in 0..figure.beats {
    figure.lands(knock, gap) and can_complete(figure, knocks + [knock])
  }

  if more.find_where(knock => figure.lands(knock, gap)) is some(at) {
    can_come_first(figure, knocks, more, at)
  }
}

// Any one of the knocks that would finish the bar can be made next.
pub proof fn can_come_first(figure: Figure, knocks: [Int], more: [Int], at: Int) {
  require fills(figure, knocks + more), 0 <= at < more.size
  claim figure.has_beat(more[at]) and can_complete(figure, knocks + [more[at]])

  rest = more[..at] + more[at + 1..]

  // Moving that knock to the front leaves each beat with the taps that it had.
  prove every beat in 0..figure.beats {
    landings(figure, knocks + [more[at]] + rest, beat) == landings(figure, knocks + more, beat)
  }

  prove fills(figure, knocks + [more[at]] + rest)
}
