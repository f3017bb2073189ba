// The keys that move along a bar and knock. Those that stand for a button are in controls.stet.
import widgets/list_keys
import ./game
import ./tempo

pub fn press_on_stage(event: KeyEvent) {
  if steer(event, Size(game.aim), game.beats) is some(beat) { return game.aim_at(beat) }
  if is_for_browser(event) or event.key is not " " | "Enter" { return }
  event.prevent_default()

  // A key that's held down knocks only once.
  if event.repeat { return }
  game.knock(if event.key == " " { tempo.beat_now } else { game.aim })
}

// If this key moves along a bar, keeps it from the browser and returns the beat that it leads to.
pub fn steer(event: KeyEvent, from: Size, beats: Size) -> Size? {
  if is_for_browser(event) { return none }
  move = try list_keys.move_for(event.key, :row)
  event.prevent_default()
  list_keys.item_after(move, from, beats, :wrap, _ => true)
}

fn is_for_browser(event: KeyEvent) -> Bool { event.alt or event.ctrl or event.meta }
