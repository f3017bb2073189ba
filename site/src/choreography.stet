// Where a dancer is, and how they hold themselves, at each moment of the bar.
import ./figure { Figure }
import ./layout { wrap }

const half_turn = 3.141592653589793

// Each part runs from 0 to 1, and `side` is -1 or 1 for the leg that kicks.
pub data Pose { crouch: F64 = 0.0, kick: F64 = 0.0, cheer: F64 = 0.0, side: F64 = 1.0 }

// The position is in beats along the bar, and the height is from 0 to 1.
pub data Step { position: F64, height: F64, pose: Pose }

// A dancer waits where they last tapped, and leaps just in time to land on their next tap.
pub fn step_at(figure: Figure, knock: Int, light: F64) -> Step {
  elapsed = wrap(light - F64(knock) - 0.5, figure.beats)
  latest = figure.taps.count(tap => F64(tap) <= elapsed) - 1
  from = F64(figure.taps[max(latest, 0)])
  to = F64(figure.taps.get(latest + 1) else figure.beats)
  gap = to - from

  // After the last tap, the dancer goes back to the first by the shorter way.
  travel = if latest == figure.taps.size - 1 and from < gap { -from } else { gap }
  airtime = min(0.7 * gap, 0.6 + 0.2 * travel.abs())
  flight = max(0.0, 1.0 - (to - elapsed) / airtime)
  arc = (flight * half_turn).sin()
  Step {
    position: wrap(F64(knock) + 0.5 + from + travel * flight, figure.beats),
    height: arc * leap_height(travel.abs()),
    pose: Pose {
      crouch: max(0.0, 1.0 - (elapsed - from) / 0.45) * (1.0 - arc) + 0.2 * bounce(light),
      kick: arc,
      cheer: arc,
      side: if latest % 2 == 0 { 1.0 } else { -1.0 },
    },
  }
}

// At the party nobody stands about between their taps, but kicks and waves on every beat.
pub fn Pose.livened(self, light: F64) -> Pose {
  swing = (light * half_turn).cos()
  Pose {
    crouch: @crouch,
    kick: max(@kick, 0.45 * swing.abs()),
    cheer: 0.65 + 0.3 * swing + 0.4 * @cheer,
    side: if @kick > 0.0 { @side } else if swing > 0.0 { 1.0 } else { -1.0 },
  }
}

pub fn leap_height(beats_crossed: F64) -> F64 { min(0.25 + 0.11 * beats_crossed, 1.0) }

// This is 1 as each beat lands, and 0 halfway between two beats.
pub fn bounce(light: F64) -> F64 { (light * half_turn).sin().abs() }
