// The picture of the two rooms, which is also the control that aims the broom and knocks.
import ./bar { Bar }
import ./focus { stage_id }
import ./game
import ./keys
import ./layout { Layout, bar_y, stage_height }
import ./party { Party }
import ./plaster { Plaster }
import ./pointing { pointer_over }
import ./rooms { Downstairs, Upstairs }
import ./screens
import ./sweeper { Sweeper }
import ./troupe { Troupe }
import ./words

// Once the party has faded in over the rooms, it would only cost frames to go on drawing them.
var is_covered = false

task cover_rooms {
  restart on game.status

  @is_covered = false
  if game.status != :complete { return }
  await sleep(1.5s)
  @is_covered = true
}

pub view Stage() {
  live layout = Layout {
    is_narrow: screens.is_narrow and not screens.is_sideways,
    beats: game.beats,
    is_sideways: screens.is_sideways,
  }

  // On a sideways phone the rooms are cropped, so that the tiles keep their size. The party is
  // scaled down instead, so that the whole rose shows.
  live share = @layout.share()
  live top = bar_y * (1.0 - @share)

  live pointer = pointer_over(@layout)

  <div
    id={stage_id}
    class="stage"
    class.is-full={game.status == :complete}
    role="slider"
    tabindex="0"
    autofocus
    aria-label="Broom"
    aria-disabled={game.status != :open}
    aria-valuemin="1"
    aria-valuemax={game.beats}
    aria-valuenow={game.aim + 1}
    aria-valuetext={words.aim_described(game.round, game.aim)}
    on.pointerdown={@pointer.press(event)}
    on.pointermove={@pointer.slide(event)}
    on.pointerup={@pointer.release(event)}
    on.pointercancel={@pointer.cancel()}
    on.keydown={keys.press_on_stage(event)}
  >
    <svg viewBox="0 {@top} {@layout.width()} {@share * stage_height}" aria-hidden="true">
      if game.status != :complete or not @is_covered { <Indoors layout={@layout}/> }
      if game.status == :complete {
        <g transform="translate(0 {@top}) scale({@share})">
          <Party layout={Layout { ..@layout, scale: @share }}/>
        </g>
      }
    </svg>
  </div>
}

view Indoors(layout: Layout) {
  <Upstairs layout={layout} look={game.neighbor.look}/>
  <Downstairs layout={layout}/>
  <Troupe layout={layout}/>
  <Bar layout={layout}/>
  <Plaster layout={layout}/>
  <Sweeper layout={layout}/>
}
