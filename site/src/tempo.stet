// The light that runs along the bar, and how fast it goes.
import ./game
import ./timing { Pace, advanced, beat_under }

pub var pace = if Window.matches_media("(prefers-reduced-motion: reduce)") {
  Pace.still
} else {
  Pace.lively
}

// The pace that the light goes back to, after it has been stopped.
var moving_pace = Pace.lively

pub var position = 0.0
pub live is_moving = @pace != :still
pub live lit_beat = beat_under(@position, game.beats)

// Where a knock in time falls. While everything is still there's no light, so it's at the broom.
pub live beat_now: Int = if @is_moving { @lit_beat } else { game.aim }

task keep_time {
  run while @is_moving

  var last_frame = await Window.next_frame()
  loop {
    now = await Window.next_frame()

    // A hidden tab gets no frames, and the light shouldn't leap when it's shown again.
    seconds = min(now - last_frame, 100.0) / 1000.0
    last_frame = now
    @position = advanced(@position, game.beats, @pace, seconds)
  }
}

pub fn set_pace(chosen: Pace) {
  @pace = chosen
  if chosen != :still { @moving_pace = chosen }
}

pub fn stop_or_start() {
  set_pace(if @is_moving { :still } else { @moving_pace })
}
