// The light that passes along the ceiling, and the puffs of plaster that the taps shake from it.
import ./game
import ./layout { Layout, ceiling_y, floor_y }
import ./tempo
import ./timing { since_tap }

// A puff billows and its crumbs fall for this many beats after its tap.
const burst_beats = 2.5

pub view Plaster(layout: Layout) {
  <g>
    if tempo.is_moving { <Light layout={layout}/> }
    for beat in 0..layout.beats {
      if game.round.tapper(beat) is some(voice) {
        <Puff layout={layout} beat={beat} voice={voice}/>
      }
    }
  </g>
}

view Light(layout: Layout) {
  <g class="light" data-beat={tempo.lit_beat + 1}>
    <rect
      class="lit"
      x={layout.x_at(F64(tempo.lit_beat))}
      y={floor_y + 5.0}
      width={layout.step()}
      height={ceiling_y - floor_y - 10.0}
      rx={min(layout.step() / 3.0, 11.0)}
    />
    <g transform="translate({layout.x_at(tempo.position)} 0)">
      <path class="needle" d="M-7 {floor_y - 2.0}h14l-7 10zM-7 {ceiling_y + 2.0}h14l-7 -10z"/>
    </g>
  </g>
}

view Puff(layout: Layout, beat: Size, voice: Size) {
  live age = if tempo.is_moving {
    min(since_tap(beat, tempo.position, layout.beats) / burst_beats, 1.0)
  } else {
    1.0
  }

  live size = (layout.step() / 40.0).clamp(0.36, 1.25)

  <g
    class="puff voice-{voice}"
    data-beat={beat + 1}
    transform="translate({layout.middle_of(beat)} {ceiling_y})"
  >
    if @age < 1.0 { <Burst age={@age} size={max(@size, 0.7)}/> }
    <g transform="scale({@size})"><Cloud/></g>
  </g>
}

view Cloud() {
  <path class="cloud" d="M-17 0a8 8 0 0 0 5 14a9 9 0 0 0 16 4a8 8 0 0 0 10 -6a7 7 0 0 0 3 -12z"/>
}

view Burst(age: F64, size: F64) {
  // Dust spreads quickly and then hangs, while crumbs fall faster and faster.
  spread = 1.0 - (1.0 - age) * (1.0 - age) * (1.0 - age)

  <g class="burst" opacity={1.0 - age * age} transform="scale({size})">
    for side in -2..=2 {
      across = F64(side)
      <circle
        class="dust"
        cx={across * (5.0 + 9.0 * spread)}
        cy={10.0 + (38.0 - 5.0 * across * across) * spread}
        r={(15.0 - 2.0 * across.abs()) * (0.5 + 0.5 * spread - 0.4 * age)}
      />
      <rect
        class="crumb"
        x={across * 13.0 * age - 1.5}
        y={14.0 + (130.0 + F64((side + 2) * 37 % 50)) * age * age}
        width="3.5"
        height="3.5"
        rx="1"
      />
    }
  </g>
}
