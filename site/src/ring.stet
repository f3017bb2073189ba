// The geometry of a finished bar, which curls up into a ring. Its beats run clockwise from the
// bottom, where the bar's two ends meet.
import ./layout { Point }

pub const turn = 6.283185307179586

// The point above a position in the bar, at a distance from the ring's center.
pub fn around(position: F64, beats: Size, distance: F64) -> Point {
  angle = position / F64(beats) * turn
  Point { x: -distance * angle.sin(), y: distance * angle.cos() }
}

// A point on a strip that's being bent. Its middle stays at the origin while its ends drop, and
// they meet when `curl` is 1. `along` runs from -0.5 at one end to 0.5 at the other.
pub fn on_strip(along: F64, length: F64, curl: F64) -> Point {
  if curl < 0.001 { return Point { x: along * length, y: 0.0 } }
  radius = length / (curl * turn)
  angle = along * curl * turn
  Point { x: radius * angle.sin(), y: radius * (1.0 - angle.cos()) }
}

// A closed path through the beats of one answer, which swings toward the center between them.
pub fn loop_through(answer: [Int], beats: Size, radius: F64) -> Text {
  var path = "M{written(around(F64(answer[0]) + 0.5, beats, radius))}"
  for i, from in answer {
    to = answer[(i + 1) % answer.size]
    gap = F64((to - from).floor_mod(beats))
    reach = 0.1 + 1.9 * (gap / F64(beats) - 0.35).abs()
    bend = around(F64(from) + 0.5 + gap / 2.0, beats, radius * reach)
    path.add("Q{written(bend)} {written(around(F64(to) + 0.5, beats, radius))}")
  }

  path
}

// A petal that stands on one beat of the ring, and points outward.
pub fn petal_on(beat: Int, beats: Size, radius: F64) -> Text {
  (start, middle, end) = (F64(beat), F64(beat) + 0.5, F64(beat) + 1.0)
  shoulder = radius * (1.2 + 1.1 / F64(beats))
  points = [
    around(start, beats, radius),
    around(start + 0.12, beats, shoulder),
    around(middle, beats, radius * 1.4),
    around(end - 0.12, beats, shoulder),
    around(end, beats, radius),
  ].map(written)
  "M{points[0]}Q{points[1]} {points[2]}Q{points[3]} {points[4]}z"
}

fn written(point: Point) -> Text { "{point.x.round_to(1)} {point.y.round_to(1)}" }

// Runs smoothly from 0 to 1 as `time` goes from `start` to `end`.
pub fn eased(time: F64, start: F64, end: F64) -> F64 {
  part = ((time - start) / (end - start)).clamp(0.0, 1.0)
  part * part * (3.0 - 2.0 * part)
}
