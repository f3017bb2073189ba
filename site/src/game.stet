// The game that's being played, and the moves that change it. Their rules are in play.stet.
import storage
import ./flats { Flat }
import ./play { Play }
import ./progress { Progress }

live saved = storage.slot("progress", Progress())
pub live progress = @saved.value

var current = Play(@progress.flat_after(0))
pub live flat = @current.flat
pub live neighbor = @current.neighbor
pub live round = @current.round
pub live remark = @current.remark
pub live is_flawless = @current.is_flawless
pub live status = @round.status()
pub live beats = @round.figure.beats
pub live next_flat = @progress.way_on_from(@flat)

// The beat that the broom is under.
pub var aim = 0
pub var swings = 0

// The broom stays where it has just knocked, and it would be alarming to show a clash there.
pub live is_previewing = @status == :open and not @round.knocks.has(@aim)

live is_half_played = @status != :complete and not @round.knocks.is_empty()

// The attic opens on the first lodger who hasn't been met, but a half-played round there is kept.
pub live attic: Flat = if @flat is :attic(_) and @is_half_played {
  @flat
} else {
  :attic(@progress.lodgers_met)
}

pub fn visit(chosen: Flat) {
  if chosen != @flat { @aim = 0 }
  @current.visit(chosen)
}

pub fn move_on() {
  if @status == :complete { visit(@next_flat) }
}

pub fn aim_at(beat: Int) { @aim = beat.floor_mod(@beats) }

pub fn knock(beat: Int) {
  aim_at(beat)
  if @current.knock(@aim) == :stopped { return }
  @swings += 1
  if @status == :complete { save_finish() }
}

fn save_finish() {
  finished = @current
  @saved.change(it => it.record(finished))
}

pub fn take_back() { @current.take_back() }

pub fn start_over() { @current.start_over() }

pub fn ask_for_hint() {
  if @current.ask_for_hint() is some(beat) { aim_at(beat) }
}
