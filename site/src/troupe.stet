// The dancers upstairs. Each knock adds a copy of the neighbor, who dances that answer forever.
import ./choreography { Pose, Step, bounce, leap_height, step_at }
import ./dancer { Dancer }
import ./game
import ./layout { Layout, floor_y }
import ./tempo

fn highest_leap(layout: Layout) -> F64 { 70.0 * layout.share() }

pub view Troupe(layout: Layout) {
  <g>
    <svg x={layout.margin()} width={layout.bar_width()} height={floor_y}>
      for voice, knock in game.round.knocks key voice {
        <Trail layout={layout} knock={knock} class="voice-{voice}"/>
      }
      if game.is_previewing {
        <Trail layout={layout} knock={game.aim} class="planned voice-{game.round.knocks.size}"/>
      }
    </svg>
    if game.round.knocks.is_empty() { <Listener layout={layout}/> }
    for voice, knock in game.round.knocks key voice {
      <Answer layout={layout} voice={voice} knock={knock}/>
    }
  </g>
}

// The arcs from tap to tap. They're drawn a second time one lap earlier, and the <svg> around them
// cuts both off at the ends of the bar, so that an answer wraps around.
view Trail(layout: Layout, knock: Int, ...g) {
  arcs = arcs_between(game.round.figure.taps, layout)
  start = layout.middle_of(knock) - layout.margin()
  <g ...>
    <path class="trail" d="M{start} {floor_y}{arcs}M{start - layout.bar_width()} {floor_y}{arcs}"/>
  </g>
}

fn arcs_between(taps: [Size], layout: Layout) -> Text {
  var arcs = ""
  for at in 1..taps.size {
    crossed = F64(taps[at] - taps[at - 1])
    width = crossed * layout.step()
    arcs.add("q{width / 2.0} {-2.0 * highest_leap(layout) * leap_height(crossed)} {width} 0")
  }

  arcs
}

// Before the first knock, the neighbor waits above the broom.
view Listener(layout: Layout) {
  <g class="listener voice-0" style.translate="{layout.middle_of(game.aim)}px {floor_y}px">
    <g transform="scale({size_for(layout)})">
      <Dancer look={game.neighbor.look} pose={Pose { crouch: 0.3 * bounce(tempo.position) }}/>
    </g>
  </g>
}

view Answer(layout: Layout, voice: Size, knock: Int) {
  live step = if tempo.is_moving {
    step_at(game.round.figure, knock, tempo.position)
  } else {
    Step { position: F64(knock) + 0.5, height: 0.0, pose: Pose {} }
  }

  // A dancer fades out at one end of the bar, and in again at the other.
  live from_end = min(@step.position, F64(layout.beats) - @step.position)

  <g
    class="answer voice-{voice}"
    opacity={min(2.0 * @from_end, 1.0)}
    transform="translate({layout.x_at(@step.position)} {floor_y - highest_leap(layout) * @step.height}) scale({size_for(layout)})"
  >
    <Dancer look={game.neighbor.look} pose={@step.pose}/>
  </g>
}

// The dancers are smaller on a crowded bar, and on a phone held sideways.
fn size_for(layout: Layout) -> F64 {
  if layout.is_sideways { 0.68 } else { (0.55 + layout.step() / 110.0).clamp(0.68, 1.15) }
}
