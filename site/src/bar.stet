// The looping bar, which is drawn as a row of tiles between the two rooms.
import ./game
import ./layout { Layout, bar_y, ceiling_y, floor_y }
import ./voices { letter_of }

const tile_height = 38.0

pub view Bar(layout: Layout) {
  live stranded = if game.status == :dead_end { game.round.stranded() } else { List<Int>() }

  <g>
    <rect class="slab" y={floor_y} width={layout.width()} height={ceiling_y - floor_y}/>
    <RepeatSign x={layout.margin()} facing={1.0}/>
    <RepeatSign x={layout.width() - layout.margin()} facing={-1.0}/>
    for beat in 0..layout.beats {
      <Tile layout={layout} beat={beat} is_stranded={@stranded.has(beat)}/>
    }
    if game.is_previewing { <Preview layout={layout}/> }
  </g>
}

view RepeatSign(x: F64, facing: F64) {
  <g class="repeat-sign" transform="translate({x} {bar_y}) scale({facing} 1)">
    <path d="M-17 -19h3v38h-3zM-12 -19h1v38h-1z"/>
    <circle cx="-6" cy="-6" r="2"/>
    <circle cx="-6" cy="6" r="2"/>
  </g>
}

// A filled tile has its answer's letter as well as its color, for people who can't tell the colors
// apart.
view Tile(layout: Layout, beat: Size, is_stranded: Bool) {
  live type_size = min(0.85 * layout.step(), 16.0)

  <g
    class="tile"
    class.stranded={is_stranded}
    data-beat={beat + 1}
    transform="translate({layout.middle_of(beat)} {bar_y})"
  >
    <TileShape layout={layout} class="socket"/>
    if game.round.tapper(beat) is some(voice) {
      <g class="filled voice-{voice}">
        <TileShape layout={layout}/>
        <text font-size={@type_size} y={0.36 * @type_size}>{letter_of(voice)}</text>
      </g>
    } else if is_stranded {
      <text font-size={@type_size} y={0.36 * @type_size}>"?"</text>
    } else {
      <text class="count" font-size={0.75 * @type_size} y={0.27 * @type_size}>"{beat + 1}"</text>
    }
  </g>
}

view TileShape(layout: Layout, ...rect) {
  width = layout.step() - min(layout.step() * 0.14, 6.0)
  <rect
    x={-width / 2.0}
    y={-tile_height / 2.0}
    width={width}
    height={tile_height}
    rx={min(width / 3.0, 9.0)}
    ...
  />
}

// Shows where the answer would land if the player knocked where the broom is.
view Preview(layout: Layout) {
  clashes = game.round.clashes(game.aim)

  <g class="preview voice-{game.round.knocks.size}" class.blocked={not clashes.is_empty()}>
    for beat in game.round.figure.answer(game.aim) {
      <g data-beat={beat + 1} transform="translate({layout.middle_of(beat)} {bar_y})">
        <TileShape layout={layout} class={if clashes.has(beat) { "clash" } else { "free" }}/>
        if clashes.has(beat) { <path class="cross" d="M-4.5 -6l9 12m0 -12l-9 12"/> }
      </g>
    }
  </g>
}
