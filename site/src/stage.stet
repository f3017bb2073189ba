// The picture of the two rooms, which is also the control that aims the broom and knocks.
import widgets/list_keys
import ./bar { Bar }
import ./focus { stage_id }
import ./game
import ./layout { Layout, bar_y, stage_height }
import ./party { Party }
import ./plaster { Plaster }
import ./rooms { Downstairs, Upstairs }
import ./screens
import ./settling
import ./sweeper { Sweeper }
import ./tempo
import ./troupe { Troupe }
import ./words

// Once the party has faded in over the rooms, it would only cost frames to go on drawing them.
var is_covered = false

task cover_rooms {
  restart on game.status

  @is_covered = false
  if game.status != :complete { return }
  await sleep(1.5s)
  @is_covered = true
}

pub view Stage() {
  live layout = Layout {
    is_narrow: screens.is_narrow and not screens.is_sideways,
    beats: game.beats,
    is_sideways: screens.is_sideways,
  }

  // On a sideways phone the rooms are cropped, so that the tiles keep their size. The party is
  // scaled down instead, so that the whole rose shows.
  live share = @layout.share()
  live top = bar_y * (1.0 - @share)

  // A knock waits for the release, so that a finger can slide to its beat, or off to think again.
  var pressed_by: Int? = none
  var pressed_at = 0.0

  fn aim(event: PointerEvent) { game.aim_at(@layout.beat_at(event.x / event.width)) }

  fn press(event: PointerEvent) {
    if event.button != 0 or not settling.is_meant(event.time_stamp) { return }
    @pressed_by = event.id
    @pressed_at = event.time_stamp
    aim(event)
  }

  // A mouse aims by passing over the picture, but a finger only if its press was taken.
  fn slide(event: PointerEvent) {
    if not event.touch or @pressed_by == event.id { aim(event) }
  }

  fn release(event: PointerEvent) {
    if @pressed_by != event.id { return }
    @pressed_by = none
    if not settling.is_meant(@pressed_at) { return }
    if 0.0 <= event.x <= event.width and 0.0 <= event.y <= event.height {
      game.knock(@layout.beat_at(event.x / event.width))
    }
  }

  <div
    id={stage_id}
    class="stage"
    class.is-full={game.status == :complete}
    role="slider"
    tabindex="0"
    autofocus
    aria-label="Broom"
    aria-disabled={game.status != :open}
    aria-valuemin="1"
    aria-valuemax={game.beats}
    aria-valuenow={game.aim + 1}
    aria-valuetext={words.aim_described(game.round, game.aim)}
    on.pointerdown={press(event)}
    on.pointermove={slide(event)}
    on.pointerup={release(event)}
    on.pointercancel={@pressed_by = none}
    on.keydown={press_key(event)}
  >
    <svg viewBox="0 {@top} {@layout.width()} {@share * stage_height}" aria-hidden="true">
      if game.status != :complete or not @is_covered { <Indoors layout={@layout}/> }
      if game.status == :complete {
        <g transform="translate(0 {@top}) scale({@share})">
          <Party layout={Layout { ..@layout, scale: @share }}/>
        </g>
      }
    </svg>
  </div>
}

view Indoors(layout: Layout) {
  <Upstairs layout={layout} look={game.neighbor.look}/>
  <Downstairs layout={layout}/>
  <Troupe layout={layout}/>
  <Bar layout={layout}/>
  <Plaster layout={layout}/>
  <Sweeper layout={layout}/>
}

pub fn press_key(event: KeyEvent) {
  if event.alt or event.ctrl or event.meta { return }
  if event.key != " " and event.key != "Enter" { return steer(event) }
  event.prevent_default()

  // A key that's held down knocks only once.
  if event.repeat { return }
  game.knock(if event.key == " " { tempo.beat_now } else { game.aim })
}

fn steer(event: KeyEvent) {
  move = list_keys.move_for(event.key, :row) else return
  event.prevent_default()
  if list_keys.item_after(move, Size(game.aim), game.beats, :wrap, _ => true) is some(beat) {
    game.aim_at(beat)
  }
}
