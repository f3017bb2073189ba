// Aiming the broom and knocking, with a mouse or a finger on the picture.
import ./game
import ./layout { Layout }
import ./settling

pub helper pointer_over(layout: Layout) {
  // A knock waits for the release, so that a finger can slide to its beat, or off to think again.
  var pressed_by: Int? = none
  var pressed_at = 0.0

  fn beat_under(event: PointerEvent) -> Int { layout.beat_at(event.x / event.width) }

  pub fn press(event: PointerEvent) {
    if event.button != 0 or not settling.is_meant(event.time_stamp) { return }
    @pressed_by = event.id
    @pressed_at = event.time_stamp
    game.aim_at(beat_under(event))
  }

  // A mouse aims by passing over the picture, but a finger only if its press was taken.
  pub fn slide(event: PointerEvent) {
    if not event.touch or @pressed_by == event.id { game.aim_at(beat_under(event)) }
  }

  pub fn release(event: PointerEvent) {
    if @pressed_by != event.id { return }
    @pressed_by = none
    if not settling.is_meant(@pressed_at) { return }
    if 0.0 <= event.x <= event.width and 0.0 <= event.y <= event.height {
      game.knock(beat_under(event))
    }
  }

  pub fn cancel() { @pressed_by = none }
}
