// How the light moves along the bar. Its position is measured in beats, and a tap lands as the
// light crosses the middle of its beat, so a knock that's a little early or late still counts.
import ./layout { wrap }

pub table Pace | label: Str | speed: F64 {
  still        | "Still"    | 0.0
  slow         | "Slow"     | 0.55
  lively       | "Lively"   | 1.0
}

// A long bar has quicker beats, so that a lap doesn't drag.
fn seconds_per_beat(beats: Size) -> F64 { 0.25 + 1.8 / F64(beats) }

// How many beats the light crosses in this much time.
fn travel(beats: Size, pace: Pace, seconds: F64) -> F64 {
  // On any bar, a beat lasts long enough to be hit: from a quarter of a second to four seconds.
  claim if beats > 0 and 0.0 <= seconds <= 60.0 {
    if pace == :still {
      result == 0.0
    } else {
      result >= 0.0 and seconds / 4.0 - 1e-9 <= result <= 4.0 * seconds + 1e-9
    }
  }

  seconds * pace.speed / seconds_per_beat(beats)
}

pub fn advanced(position: F64, beats: Size, pace: Pace, seconds: F64) -> F64 {
  // In one frame the light goes just that far, or that far less a lap.
  claim if 0 < beats <= 1000 and 0.0 <= position <= F64(beats) and 0.0 <= seconds <= 0.1 {
    ahead = position + travel(beats, pace, seconds)
    (result - ahead).abs() <= 1e-9 or (result + F64(beats) - ahead).abs() <= 1e-9
  }

  // It never runs off the end, and it comes back into the bar after a move from a longer one.
  claim if 0 < beats <= 1000 and -1.0 <= position <= 1001.0 and 0.0 <= seconds <= 0.1 {
    -1e-9 <= result <= F64(beats) + 1e-9
  }

  wrap(position + travel(beats, pace, seconds), beats)
}

pub fn beat_under(position: F64, beats: Size) -> Size {
  require beats > 0
  claim result < beats
  claim if beats <= 1000 and 0.0 <= position < F64(beats) {
    F64(result) <= position < F64(result) + 1.0
  }

  position.floor().to_int_clamped(0, beats - 1)
}

// How many beats have gone by since the last tap on this beat.
pub fn since_tap(beat: Int, position: F64, beats: Size) -> F64 {
  wrap(position - F64(beat) - 0.5, beats)
}

expect advanced(5.5, 6, :lively, 0.55) == 0.5
expect advanced(2.0, 6, :still, 9.0) == 2.0
expect beat_under(2.99, 6) == 2 and beat_under(6.0, 6) == 5
expect since_tap(5, 0.5, 6) == 1.0 and since_tap(0, 0.25, 6) == 5.75
