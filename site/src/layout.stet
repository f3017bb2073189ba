// Where things are on the stage, in the units of its drawing.

pub const stage_height = 480.0
pub const floor_y = 212.0
pub const ceiling_y = 268.0
pub const bar_y = (floor_y + ceiling_y) / 2.0
pub const ground_y = 462.0

pub data Point { x: F64, y: F64 }

// A phone gets a narrower drawing, so that the people in it don't shrink to nothing. A drawing
// that's to be scaled down is wider, so that it still reaches across the stage.
pub data Layout { is_narrow: Bool, beats: Size, is_sideways: Bool = false, scale: F64 = 1.0 }

// How much of the drawing's height shows. A phone held sideways has the part around the bar.
pub fn Layout.share(self) -> F64 {
  if @is_sideways { 0.6 } else { 1.0 }
}

pub fn Layout.width(self) -> F64 {
  (if @is_narrow { 480.0 } else { 960.0 }) / @scale
}

pub fn Layout.margin(self) -> F64 {
  (if @is_narrow { 20.0 } else { 40.0 }) / @scale
}

pub fn Layout.bar_width(self) -> F64 { @width() - 2.0 * @margin() }
pub fn Layout.step(self) -> F64 { @bar_width() / F64(@beats) }

// A position is measured in beats from the start of the bar.
pub fn Layout.x_at(self, position: F64) -> F64 { @margin() + position * @step() }

pub fn Layout.middle_of(self, beat: Int) -> F64 { @x_at(F64(beat) + 0.5) }

// The beat that's nearest to a point, given as a fraction of the way across the stage.
pub fn Layout.beat_at(self, fraction: F64) -> Int {
  ((fraction * @width() - @margin()) / @step()).floor().to_int_clamped(0, @beats - 1)
}

// Brings a position back into the bar, from any lap before or after it.
pub fn wrap(position: F64, beats: Size) -> F64 {
  // Up to half a beat past the end, it's left alone or brought back by one lap.
  claim if 0 < beats <= 1000 and 0.0 <= position <= F64(beats) + 0.5 {
    (result - position).abs() <= 1e-9 or (result + F64(beats) - position).abs() <= 1e-9
  }

  // It ends up in the bar, even from far along a longer one.
  claim if 0 < beats <= 1000 and -1.0 <= position <= 1002.0 { -1e-9 <= result <= F64(beats) + 1e-9 }

  laps = (position / F64(beats)).floor()
  prove if 0 < beats <= 1000 and 0.0 <= position <= F64(beats) + 0.5 { laps == 0.0 or laps == 1.0 }
  position - laps * F64(beats)
}

expect Layout { is_narrow: false, beats: 8 }.middle_of(1) == 205.0
expect Layout { is_narrow: false, beats: 8 }.beat_at(149.0 / 960.0) == 0
expect Layout { is_narrow: false, beats: 8 }.beat_at(151.0 / 960.0) == 1
expect Layout { is_narrow: true, beats: 8 }.beat_at(-0.2) == 0
expect Layout { is_narrow: true, beats: 8 }.beat_at(1.0) == 7
expect wrap(-0.5, 6) == 5.5 and wrap(13.0, 6) == 1.0
