// The game that's being played, and the moves that change it.
import storage
import ./lodgers { lodger }
import ./neighbors { Neighbor, living_on }
import ./progress { Flat, Progress }
import ./words { Remark }

live saved = storage.slot("progress", Progress {})
pub live progress = @saved.value

pub var flat = @progress.flat_after(0)
pub live neighbor = neighbor_in(@flat)
pub var round = @neighbor.round
pub live status = @round.status()
pub live beats = @round.figure.beats

pub live next_flat = match @flat {
  :floor(floor) => @progress.flat_after(floor)
  :attic(_) => Flat.attic(@progress.lodgers_met)
}

// Whether there's been no hint and no dead end since the round was started.
pub var is_flawless = true

// The beat that the broom is under.
pub var aim = 0
pub var swings = 0
pub var remark: Remark? = none

// The broom stays where it has just knocked, and it would be alarming to show a clash there.
pub live is_previewing = @status == :open and not @round.knocks.has(@aim)

fn neighbor_in(home: Flat) -> Neighbor {
  match home {
    :floor(floor) => living_on(floor)
    :attic(visit) => lodger(visit)
  }
}

// Choosing the flat that's already open mustn't throw away the knocks that have been made there.
pub fn visit(chosen: Flat) {
  if chosen == @flat { return }
  @flat = chosen
  @round = @neighbor.round
  @aim = 0
  start_over()
}

pub fn move_on() {
  if @status == :complete { visit(@next_flat) }
}

pub fn aim_at(beat: Int) { @aim = beat.floor_mod(@beats) }

pub fn knock(beat: Int) {
  aim_at(beat)
  match @round.knock(@aim) {
    :answered => @remark = none
    :clash => @remark = :clash(@aim)
    :stopped => return
  }

  @swings += 1
  if @status == :dead_end { @is_flawless = false }
  if @status == :complete { save_finish() }
}

fn save_finish() {
  (knocks, earns_star) = (@round.knocks, @is_flawless)
  match @flat {
    :floor(floor) => @saved.change(it => it.record(floor, knocks, earns_star))
    :attic(number) => @saved.change(it => it.meet_lodger(number))
  }
}

pub fn take_back() {
  @round.take_back()
  @remark = none
}

pub fn start_over() {
  @round.start_over()
  @is_flawless = true
  @remark = none
}

pub fn ask_for_hint() {
  beat = @round.hint() else return
  aim_at(beat)
  @remark = :hint(beat)
  @is_flawless = false
}
