// The page of instructions.
import widgets/shortcuts
import ./controls
import ./dialogs { Dialog }

// These keys belong to the stage, and are listed here beside the page's own.
const stage_keys: List<(shortcuts.Keys, Text)> = [
  ("space", "Knock on the beat that's lit"),
  ("enter", "Knock where the broom is"),
  ("left", "Move the broom left"),
  ("right", "Move the broom right"),
]

pub view Help(on.close) {
  live keys = stage_keys.map(((keys, label)) => shortcuts.Command { id: label, label, keys })
    + controls.commands.map(it => shortcuts.Command {
      id: it.label,
      label: it.label,
      keys: it.keys,
    })

  <Dialog class="help" aria-label="How to play" on.close={on.close()}>
    <h2 tabindex="-1" autofocus>"How to play"</h2>
    <p>
      "Your neighbor answers every knock with the same figure, starting on the beat that you knocked. "
      "It wraps around the end of the bar, and repeats forever."
    </p>
    <Example/>
    <p>
      <strong>"Fill every beat exactly once. "</strong>
      "Click a beat to knock there, or slide a finger to it and let go. To play in time, press "
      "Knock now as the light passes."
    </p>
    <p>"One beat off? Earlier and Later, or the keys E and L, nudge your last knock by a beat."</p>
    <p>
      "Every figure can fill its bar. If your knocks leave no way to finish, that's a dead end, and "
      "you take one back. Finish a floor with no dead end and no hint to earn its star."
    </p>
    <p>
      "In the studio, below floor 1, you can make up a figure of your own. Play brings in a guest to "
      "dance it, and Copy link lets you send it to a friend."
    </p>
    <shortcuts.Sheet class="keys wide-only" commands={@keys}/>
  </Dialog>
}

// Two copies of "tap, rest, tap", one beat apart, and the bar of four that they fill.
view Example() {
  <svg
    viewBox="0 0 300 84"
    role="img"
    aria-label="Knocks on beats 1 and 2 interlock to fill four beats"
  >
    for row, label in ["Knock on 1", "Knock on 2", "Together"] key row {
      <g transform="translate(0 {row * 29})">
        <text x="110" y="17">{label}</text>
        for beat in 0..4 {
          <rect
            class="voice-{beat % 2}"
            class.tap={row == 2 or row == beat % 2}
            x={122 + beat * 32}
            width="28"
            height="24"
            rx="6"
          />
        }
      </g>
    }
  </svg>
}
