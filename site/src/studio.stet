// The studio below floor 1, where a figure is made up.
import icons { Icon }
import ./drafts {
  BarLength, Draft, longest_bar, mending, moved, resized, shortest_bar, switched, verdict_on,
}
import ./focus { studio_id }
import ./going
import ./guest_list { GuestList }
import ./guests { Guest }
import ./keys
import ./notices { Notices }
import ./settling
import ./store
import ./words

pub view Studio() {
  live draft = store.progress.draft

  <div class="studio">
    <hgroup>
      <h2 id={studio_id} tabindex="-1">"The studio"</h2>
      <p>"Make up a figure. Beat 1 is always a tap."</p>
    </hgroup>
    <Notices/>
    <section aria-label="Draft">
      <Length draft={@draft}/>
      <Beats draft={@draft}/>
      <Judgment draft={@draft}/>
    </section>
    <GuestList/>
  </div>
}

view Length(draft: Draft) {
  // The bar changes only when the slider is let go, so that sliding too far drops no taps.
  var sliding_at: BarLength? = none
  live shown: BarLength = @sliding_at else draft.beats

  // A browser's slider can't be made to let go of a finger, so a new one takes its place.
  var slider_key = 0

  fn let_go() {
    @sliding_at = none
    @slider_key += 1
  }

  fn press(event: PointerEvent) {
    if settling.is_meant(event.time_stamp) { return }
    event.prevent_default()
    let_go()
  }

  fn resize(beats: BarLength) {
    @sliding_at = none
    store.set_draft(resized(draft, beats))
  }

  <div class="length">
    <strong>"{@shown} beats"</strong>
    <button
      class="icon"
      aria-label="Shorten the bar"
      disabled={draft.beats == shortest_bar}
      on.click={resize(draft.beats - 1)}
    >
      <Icon name={icons.minus}/>
    </button>
    <input
      key={@slider_key}
      type="range"
      aria-label="Beats in the bar"
      min={shortest_bar}
      max={longest_bar}
      value={@shown}
      on.pointerdown={press(event)}
      on.pointercancel={let_go()}
      on.input={@sliding_at = if value == draft.beats { none } else { value }}
      on.change={resize(value)}
    />
    <button
      class="icon"
      aria-label="Lengthen the bar"
      disabled={draft.beats == longest_bar}
      on.click={resize(draft.beats + 1)}
    >
      <Icon name={icons.plus}/>
    </button>
  </div>
}

view Beats(draft: Draft) {
  <div class="beats" role="group" aria-label="Taps">
    for beat in 0..draft.beats {
      <button
        id="beat-{beat}"
        class="plain"
        data-beat={beat + 1}
        aria-label="Beat {beat + 1}"
        aria-pressed={draft.taps.has(Size(beat))}
        aria-disabled={beat == 0}
        on.click={store.set_draft(switched(draft, beat))}
        on.keydown={
          if keys.steer(event, beat, draft.beats) is some(to) { Window.focus("beat-{to}") }
        }
      >
        "{beat + 1}"
      </button>
    }
  </div>
}

view Judgment(draft: Draft) {
  live verdict = verdict_on(draft)
  live guest = if @verdict is :playable(_) { Guest.of(copy draft) } else { none }
  live mend = if @verdict == :unfillable { mending(draft) } else { none }

  <div class="verdict" class.playable={@verdict is :playable(_)}>
    <p role="status">
      <span>{words.verdict_described(draft, @verdict)}</span>
      if @verdict == :unfillable and @mend is none {
        " "
        <span>"Moving one tap won't mend it."</span>
      }
    </p>
    if @mend is some(move) {
      <button
        on.click={
          store.set_draft(moved(draft, move))
          Window.focus("play")
        }
      >
        "Move the tap on {move.from + 1} to {move.to + 1}"
      </button>
    } else if @guest is some(guest) {
      <button id="play" class="primary" on.click={going.to_guest(guest)}>
        <Icon name={icons.play}/>"Play"
      </button>
    }
  </div>
}
