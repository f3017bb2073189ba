// The buttons under the stage, and the keys that do the same things.
import icons { Icon }
import widgets/shortcuts
import ./focus { focus_stage_in_place }
import ./game
import ./going
import ./tempo
import ./timing { Pace }

pub type Command = earlier | later | take_back | start_over | hint | pause | move_on

pub const commands: List<shortcuts.Command<Command>> = [
  shortcuts.Command { id: Command.earlier, label: "Nudge the last knock earlier", keys: "e" },
  shortcuts.Command { id: Command.later, label: "Nudge the last knock later", keys: "l" },
  shortcuts.Command { id: Command.take_back, label: "Take back the last knock", keys: "z" },
  shortcuts.Command { id: Command.start_over, label: "Start over", keys: "r" },
  shortcuts.Command { id: Command.hint, label: "Ask for a hint", keys: "h" },
  shortcuts.Command { id: Command.pause, label: "Stop or start the light", keys: "p" },
  shortcuts.Command { id: Command.move_on, label: "Go on, once the bar is full", keys: "n" },
]

pub fn run(command: Command) {
  match command {
    :earlier => game.nudge(:earlier)
    :later => game.nudge(:later)
    :take_back => game.take_back()
    :start_over => game.start_over()
    :hint => game.ask_for_hint()
    :move_on => going.onward(:key)
    :pause => tempo.stop_or_start()
  }
}

// A click hands the focus back to the stage, so that the next Space knocks, and doesn't press the
// same button again.
pub view Controls() {
  live is_empty = game.round.knocks.is_empty()
  live can_nudge = game.round.can_nudge()

  // A click comes as the button is let go, and by then the light may have left the beat.
  var pressed_on: Int? = none

  <div class="controls" on.click={focus_stage_in_place()}>
    <BroomButtons/>
    <button
      class="primary"
      disabled={game.status != :open}
      on.pointerdown={@pressed_on = tempo.beat_now}
      on.keydown={if not event.repeat { @pressed_on = tempo.beat_now }}
      on.click={game.knock(@pressed_on.take() else tempo.beat_now)}
    >
      "Knock now"
      <kbd class="wide-only" aria-hidden="true">"Space"</kbd>
    </button>
    <button class="nudge" disabled={not @can_nudge} on.click={run(:earlier)}>
      <Icon name={icons.chevron_left}/>"Earlier"
    </button>
    <button class="nudge" disabled={not @can_nudge} on.click={run(:later)}>
      "Later"<Icon name={icons.chevron_right}/>
    </button>
    <button class.urged={game.status == :dead_end} disabled={@is_empty} on.click={run(:take_back)}>
      <Icon name={icons.undo_2}/>"Take back"
    </button>
    <button disabled={not game.can_start_over} on.click={run(:start_over)}>
      <Icon name={icons.rotate_ccw}/>"Start over"
    </button>
    <button disabled={game.status != :open} on.click={run(:hint)}>
      <Icon name={icons.lightbulb}/>"Hint"
    </button>
    <div class="segmented" role="group" aria-label="Pace">
      for pace in Pace.all {
        <button aria-pressed={pace == tempo.pace} on.click={tempo.set_pace(pace)}>
          {pace.label}
        </button>
      }
    </div>
  </div>
}

// On an upright phone, a long bar's tiles are too narrow for a finger. The styles show these there.
view BroomButtons() {
  <div class="broom" role="group" aria-label="Step and knock">
    <button on.click={game.aim_at(game.aim - 1)}>
      <Icon name={icons.arrow_left}/>"Step left"
    </button>
    <button disabled={game.status != :open} on.click={game.knock(game.aim)}>"Knock here"</button>
    <button on.click={game.aim_at(game.aim + 1)}>
      "Step right"<Icon name={icons.arrow_right}/>
    </button>
  </div>
}
