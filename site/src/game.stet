// The game that's being played, and the moves that change it.
import ./neighbors { living_on }
import ./words { Remark }

pub live neighbor = living_on(1)
pub var round = living_on(1).round
pub live status = @round.status()
pub live beats = @round.figure.beats

// The beat that the broom is under.
pub var aim = 0
pub var swings = 0
pub var remark: Remark? = none

// The broom stays where it has just knocked, and it would be alarming to show a clash there.
pub live is_previewing = @status == :open and not @round.knocks.has(@aim)

pub fn aim_at(beat: Int) { @aim = beat.floor_mod(@beats) }

pub fn knock(beat: Int) {
  aim_at(beat)
  match @round.knock(@aim) {
    :answered => @remark = none
    :clash => @remark = :clash(@aim)
    :stopped => return
  }

  @swings += 1
}

pub fn take_back() {
  @round.take_back()
  @remark = none
}

pub fn start_over() {
  @round.start_over()
  @remark = none
}

pub fn ask_for_hint() {
  beat = @round.hint() else return
  aim_at(beat)
  @remark = :hint(beat)
}
