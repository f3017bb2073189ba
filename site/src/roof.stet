// The scenery for the party: the night sky, the city, and strings of lanterns over the roof.
import ./game
import ./layout { Layout, stage_height }
import ./tempo

const deck_y = 392.0

// Where height is lacking, the party is scaled down to fit, and the picture is then wider than the
// drawing. So the scenery goes on this far past each side.
const overhang = 1500.0

pub view Roof(layout: Layout) {
  live width = layout.width()
  live reach = @width + 2.0 * overhang

  <g>
    <linearGradient id="dusk" x2="0" y2="1">
      <stop offset="0" stop-color="#120f2e"/>
      <stop offset="0.55" stop-color="#33235f"/>
      <stop offset="0.85" stop-color="#8a3f6b"/>
    </linearGradient>
    <rect fill="url(#dusk)" x={-overhang} width={@reach} height={stage_height}/>
    <g id="city"><City layout={layout}/></g>
    for lap in [-2, -1, 1, 2] { <use href="#city" x={F64(lap) * @width}/> }
    <rect class="parapet" x={-overhang} y={deck_y - 14.0} width={@reach} height="14"/>
    <rect class="deck" x={-overhang} y={deck_y} width={@reach} height={stage_height - deck_y}/>
    if not layout.is_narrow {
      <g id="lanterns">
        <Lanterns/>
        <g transform="translate({@width} 0) scale(-1 1)"><Lanterns/></g>
      </g>
      for lap in [-1, 1] { <use href="#lanterns" x={F64(lap) * @width}/> }
    }
  </g>
}

// Squares and remainders scatter the stars, and vary the towers, the same way every time.
view City(layout: Layout) {
  for star in 1..60 {
    x = F64(star * star * 37 % 953) / layout.scale
    if x >= layout.width() { continue }
    <circle class="star" cx={x} cy={star * 89 % 290} r={0.7 + 0.3 * F64(star % 4)}/>
  }
  for tower in 0..27 {
    if F64(tower * 61) >= layout.width() { continue }
    <Tower x={tower * 61} height={45 + tower * tower * 29 % 83}/>
  }
}

view Tower(x: Int, height: Int) {
  <g transform="translate({x} {deck_y - F64(height)})">
    <rect class="tower" width="55" height={height}/>
    for pane in 0..height / 7 {
      if (pane * 5 + x) % 7 < 3 {
        <rect class="pane" x={9 + pane % 3 * 15} y={9 + pane / 3 * 17} width="6" height="8"/>
      }
    }
  </g>
}

// The lanterns have the answers' colors, and each brightens when its answer taps.
view Lanterns() {
  live tapping = if tempo.is_moving { game.round.tapper(tempo.lit_beat) } else { none }

  <path class="wire" d="M0 150Q200 150 400 -10"/>
  for lantern in 0..8 {
    along = (F64(lantern) + 0.6) / 9.0
    voice = lantern % game.round.knocks.size
    <g
      class="lantern voice-{voice}"
      class.lit={@tapping == voice}
      transform="translate({400.0 * along} {162.0 - 160.0 * along * along})"
    >
      <circle class="halo" r="20"/>
      <ellipse rx="9" ry="11"/>
    </g>
  }
}
