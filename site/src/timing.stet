// How the light moves along the bar. Its position is measured in beats, and a tap lands as the
// light crosses the middle of its beat, so a knock that's a little early or late still counts.
import ./layout { wrap }

pub table Pace | label: Str | speed: F64 {
  still        | "Still"    | 0.0
  slow         | "Slow"     | 0.55
  lively       | "Lively"   | 1.0
}

// A long bar has quicker beats, so that a lap doesn't drag.
fn seconds_per_beat(beats: Size) -> F64 { 0.25 + 1.8 / F64(beats) }

pub fn advanced(position: F64, beats: Size, pace: Pace, seconds: F64) -> F64 {
  wrap(position + seconds * pace.speed / seconds_per_beat(beats), beats)
}

pub fn beat_under(position: F64, beats: Size) -> Size {
  position.floor().to_int_clamped(0, beats - 1)
}

// How many beats have gone by since the last tap on this beat.
pub fn since_tap(beat: Int, position: F64, beats: Size) -> F64 {
  wrap(position - F64(beat) - 0.5, beats)
}

expect advanced(5.5, 6, :lively, 0.55) == 0.5
expect advanced(2.0, 6, :still, 9.0) == 2.0
expect beat_under(2.99, 6) == 2 and beat_under(6.0, 6) == 5
expect since_tap(5, 0.5, 6) == 1.0 and since_tap(0, 0.25, 6) == 5.75
