// A person, drawn with their feet at the origin and dressed in the color of their answer.
import ./choreography { Pose }
import ./looks { Hat, Look }

const sides = [-1.0, 1.0]

pub view Dancer(look: Look, pose: Pose) {
  live dip = 8.0 * pose.crouch

  <g class="person" style.color={look.skin.color}>
    for i, side in sides key i {
      <Leg
        side={side}
        dip={@dip}
        kick={if side == pose.side { pose.kick } else { 0.25 * pose.kick }}
        is_bare={look.outfit == :skirt}
      />
    }
    <g transform="translate(0 {@dip}) rotate({-7.0 * pose.side * pose.kick} 0 -40)">
      for i, side in sides key i {
        <Arm
          side={side}
          degrees={32.0 + 18.0 * pose.crouch + pose.cheer * (85.0 - 25.0 * side * pose.side)}
        />
      }
      match look.outfit {
        :skirt => <Dress/>
        :trousers => <Jacket/>
      }
      <g transform="translate(0 -86)"><Head hat={look.hat}/></g>
    </g>
  </g>
}

view Leg(side: F64, dip: F64, kick: F64, is_bare: Bool) {
  live foot_x = side * (8.0 + 22.0 * kick)
  live foot_y = -5.0 - 20.0 * kick

  <path
    class="leg"
    class.bare={is_bare}
    d="M{side * 5.0} {dip - 42.0}Q{side * (7.0 + 1.8 * dip + 4.0 * kick)} -22 {@foot_x} {@foot_y}"
  />
  <g transform="translate({@foot_x} {@foot_y}) scale({side} 1) rotate({-40.0 * kick})">
    <path class="inked" d="M-5 -3h8q11 1 11 7h-19z"/>
    <path class="white" d="M-5 -3h8l2 4h-10zM8 3.5h6v1.5h-6zM-5 3.5h5v1.5h-5z"/>
  </g>
}

view Arm(side: F64, degrees: F64) {
  <g transform="scale({side} 1) translate(9 -66) rotate({-degrees})">
    <path class="sleeve" d="M0 0q5 13 0 26"/>
    <circle class="skin" cy="28" r="4.5"/>
  </g>
}

view Dress() {
  <path class="cloth" d="M-9 -72h18l-1 18q12 12 14 27q-22 8 -44 0q2 -15 14 -27z"/>
  <path class="trim" d="M-8 -54h16M-20 -31q20 7 40 0M-6 -71q6 9 12 0"/>
}

view Jacket() {
  <path class="cloth" d="M-9 -72h18q4 2 4 8l1 28q-14 4 -28 0l1 -28q0 -6 4 -8z"/>
  <path class="white" d="M-6 -72h12l-6 20z"/>
  <path class="inked" d="M-6 -72l12 6v-6l-12 6z"/>
}

pub view Head(hat: Hat) {
  if hat == :afro { <circle class="inked" cy="-8" r="21"/> }
  <circle class="skin" r="14"/>
  <path class="face" d="M-5 -1v2M5 -1v2M-4 6q4 4 8 0"/>
  <circle class="cheek" cx="-9" cy="5" r="2.5"/>
  <circle class="cheek" cx="9" cy="5" r="2.5"/>
  <Headgear hat={hat}/>
}

view Headgear(hat: Hat) {
  match hat {
    :propeller => {
      <path class="cloth" d="M-14 -5a14 13 0 0 1 28 0l6 2z"/>
      <path class="white" d="M-1 -17v-7h2v7zM-12 -28l24 6v-6l-24 6z"/>
    }
    :bun => {
      <circle class="white" cy="-19" r="7"/>
      <path class="white" d="M-15 1a15 16 0 1 1 30 0q-3 -8 -15 -11q-12 3 -15 11z"/>
    }
    :bowler => {
      <path class="inked" d="M-19 -9h6a13 15 0 0 1 26 0h6q0 4 -5 4h-28q-5 0 -5 -4z"/>
      <path class="inked" d="M0 3q-5 -2 -8 3q5 1 8 -1q3 2 8 1q-3 -5 -8 -3z"/>
    }
    :afro => <path class="cloth" d="M-15 -4q15 -13 30 0l-2 -7q-13 -10 -26 0z"/>
    :toque => {
      <path class="white" d="M-12 -7v-11a8 8 0 1 1 4 -14a9 9 0 0 1 16 0a8 8 0 1 1 4 14v11z"/>
      <path class="face" d="M-10 2q3 5 10 1q7 4 10 -1"/>
    }
    :turban => {
      <path class="cloth" d="M-15 -1q-7 -21 15 -24q22 3 15 24l-15 -8z"/>
      <path class="white" d="M0 -19l4 5l-4 5l-4 -5z"/>
    }
    :sailor => {
      <path
        class="white"
        d="M-13 -9l-5 -9q18 -8 36 0l-5 9zM-13 5q5 8 13 7q8 1 13 -7q-1 15 -13 16q-12 -1 -13 -16z"
      />
      <path class="inked" d="M-14 -10h28l2 5h-32z"/>
    }
    :feather => {
      <path class="inked" d="M-17 8q-3 -25 17 -25t17 25h-5v-13h-24v13z"/>
      <path class="white" d="M-15 -10h30v3h-30zM8 -9q-3 -18 13 -26q2 16 -13 26z"/>
    }
    :beret => {
      <path class="cloth" d="M-13 -7q-12 -8 10 -13l1 -4h2v4q21 0 13 11z"/>
      <path class="trim" d="M-1 0a4 4 0 1 0 0 .1h2a4 4 0 1 0 0 -.1"/>
    }
    :top_hat => {
      <path class="inked" d="M-19 -10h7l-2 -24h28l-2 24h7v4h-38z"/>
      <path class="cloth" d="M-12.5 -15h25v5h-25z"/>
    }
    :nightcap => {
      <path class="cloth" d="M14 -6q-2 -20 -20 -16q-14 4 -18 24q6 -8 10 -8z"/>
      <path class="white" d="M-15 -9h30v4h-30z"/>
      <circle class="white" cx="-24" cy="4" r="4"/>
    }
  }
}
