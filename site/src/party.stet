// The end of a round. The bar curls into a rose in the sky, and the building dances on the roof.
import ./choreography { Pose, Step, step_at }
import ./dancer { Dancer }
import ./game
import ./layout { Layout, bar_y }
import ./looks { Look }
import ./neighbors { floors, living_on }
import ./ring { eased, on_strip, turn }
import ./roof { Roof }
import ./rose { Rose, ring_radius }
import ./tempo
import ./voices { letter_of }

const opening_seconds = 3.0
const rose_y = 165.0

pub view Party(layout: Layout) {
  var age = if tempo.is_moving { 0.0 } else { opening_seconds }
  live bloom = eased(@age, 1.9, opening_seconds)

  task open {
    start = await Window.next_frame()
    while @age < opening_seconds { @age = (await Window.next_frame() - start) / 1000.0 }
  }

  <g class="party">
    <g opacity={eased(@age, 0.3, 1.1)}><Roof layout={layout}/></g>
    <g transform="translate(0 {220.0 * (1.0 - eased(@age, 1.0, 2.2))})"><Crowd layout={layout}/></g>
    <g
      opacity={@bloom}
      transform="translate({layout.width() / 2.0} {rose_y}) scale({0.7 + 0.3 * @bloom})"
    >
      <Rose
        round={game.round}
        lit_beat={if tempo.is_moving { some(tempo.lit_beat) } else { none }}
      />
    </g>
    <g opacity={eased(@age, 0.2, 0.6)}><Beads layout={layout} curl={eased(@age, 0.8, 2.3)}/></g>
  </g>
}

// The beats start where their tiles were, and end on the rim of the rose.
view Beads(layout: Layout, curl: F64) {
  length = layout.bar_width() + curl * (ring_radius * turn - layout.bar_width())
  middle_y = bar_y + curl * (rose_y - ring_radius - bar_y)
  size = min(0.47 * length / F64(layout.beats), 14.0)

  for beat in 0..layout.beats {
    voice = game.round.tapper(beat) else continue
    point = on_strip((F64(beat) + 0.5) / F64(layout.beats) - 0.5, length, curl)
    <g
      class="bead voice-{voice}"
      transform="translate({layout.width() / 2.0 + point.x} {middle_y + point.y}) scale({size / 10.0})"
    >
      <circle r="10"/>
      <text y="4">{letter_of(voice)}</text>
    </g>
  }
}

view Crowd(layout: Layout) {
  live revelers = everyone()

  // A narrow roof has two rows, and the back one is drawn first.
  for row in 0..2 {
    for place, look in @revelers key place {
      if place % 2 != row { continue }
      x = layout.margin() + layout.bar_width() * (F64(place) + 0.5) / F64(@revelers.size)
      y = if layout.is_narrow { 420.0 + 42.0 * F64(row) } else { 444.0 + 12.0 * F64(row) }
      <g transform="translate({x} {y}) scale({if layout.is_narrow { 0.75 } else { 0.95 }})">
        <Reveler look={look} voice={place % game.round.knocks.size}/>
      </g>
    }
  }
}

// Everyone comes, and the player is in the middle.
fn everyone() -> List<Look> {
  var revelers = floors().map(floor => living_on(floor).look)
  if game.flat is not :floor(_) { revelers.push(game.neighbor.look) }
  revelers.insert(revelers.size / 2, looks.player)
  revelers
}

// Each reveler takes one of the answers, and dances it on the spot.
view Reveler(look: Look, voice: Size) {
  live step = if tempo.is_moving {
    step_at(game.round.figure, game.round.knocks[voice], tempo.position)
  } else {
    Step { position: 0.0, height: 0.0, pose: Pose { cheer: 1.0, kick: 0.5 } }
  }

  <g class="reveler voice-{voice}">
    <ellipse class="spotlight" rx="30" ry="6"/>
    <g transform="translate(0 {-36.0 * @step.height})">
      <Dancer look={look} pose={@step.pose.livened(tempo.position)}/>
    </g>
  </g>
}
