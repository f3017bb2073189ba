// Beats are counted from 1 here, as they are on the screen.
pub fn drafted(beats: Size, taps: [Size]) -> Draft {
  Figure.of(beats, taps.map(tap => Size(tap - 1))) else panic("not a figure")
}

test "the first fault that applies is the one that's given" {
  expect verdict_on(drafted(4, [1])) == :lone_tap
  expect verdict_on(drafted(36, [1, 2, 3, 4, 5, 6, 7])) == :uneven
  expect verdict_on(drafted(4, [1, 2, 3, 4])) == :out_of_range(1)
  expect verdict_on(drafted(18, [1, 3])) == :out_of_range(9)
  expect verdict_on(drafted(12, [1, 2, 4])) == :unfillable
  expect verdict_on(drafted(4, [1, 2])) == :playable(2)
  expect verdict_on(drafted(16, [1, 2])) == :playable(8)
}

test "a shorter bar drops the taps beyond it for good, and the first tap stays" {
  short = resized(drafted(12, [1, 4, 5, 12]), 4)
  expect short == drafted(4, [1, 4]) and resized(short, 12) == drafted(12, [1, 4])
  expect switched(short, 0) == short
  expect switched(short, 1) == drafted(4, [1, 2, 4]) and switched(short, 3) == drafted(4, [1])
}

test "the mend moves the earliest tap that works to the earliest beat" {
  expect mending(drafted(12, [1, 2, 4])) == TapMove { from: 3, to: 2 }
  expect mending(drafted(12, [1, 4, 7])) is none
  expect mending(drafted(36, [1, 7, 12, 18, 23, 31])) == TapMove { from: 6, to: 4 }
}

// A plain model, in which a set of beats is the bits of a number. It tries each beat from `next`
// on, with a knock and without, and gives the number of knocks that filled the bar.
fn knocks_taken(beats: Int, taps: Int, filled: Int = 0, next: Int = 0) -> Int? {
  full = (1 << beats) - 1
  if filled == full { return 0 }
  if next == beats { return none }
  answer = ((taps << next) | (taps >> (beats - next))) & full
  if (answer & filled) == 0 and knocks_taken(beats, taps, filled | answer, next + 1) is some(more) {
    return more + 1
  }

  knocks_taken(beats, taps, filled, next + 1)
}

fn plain_mending(beats: Int, taps: Int) -> TapMove? {
  for from in 1..beats {
    for to in 1..beats {
      if ((taps >> from) & 1) == 0 or ((taps >> to) & 1) == 1 { continue }
      if knocks_taken(beats, taps - (1 << from) + (1 << to)) is some(2..=8) {
        return TapMove { from, to }
      }
    }
  }

  none
}

test "the verdict and the mend agree with trying everything, in every bar of up to 12" {
  set_time_limit(120s)
  for beats in 4..=12 {
    for taps in 3..(1 << beats) by 2 {
      draft = tapping(beats, beat => ((taps >> beat) & 1) == 1)
      verdict = verdict_on(draft)
      if knocks_taken(beats, taps) is some(knocks) and knocks >= 2 {
        expect verdict == :playable(knocks)
      } else {
        expect not is_playable(draft)
      }

      if verdict == :unfillable { expect mending(draft) == plain_mending(beats, taps) }
    }
  }
}
