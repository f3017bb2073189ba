// The game that's being played, and the moves that change it. Their rules are in play.stet.
import storage
import ./flats { Flat }
import ./progress { Progress }
import ./saves { read_whole, salvage }

// Both slots read the same text, and only the first writes it. It refuses a save with any damage,
// because a slot sets aside what it can't read before writing over it. The second has what's left.
live saved = storage.slot("progress", Progress(), from_text: read_whole)
live salvaged = storage.slot("progress", Progress(), from_text: text => some(salvage(text)))
live is_damaged = @saved.is_unreadable and @saved.found is none
pub live progress = if @is_damaged { @salvaged.value } else { @saved.value }

var current = @progress.play_in(@progress.opening())
pub live flat = @current.flat
pub live neighbor = @current.neighbor
pub live round = @current.round
pub live remark = @current.remark
pub live is_flawless = @current.is_flawless
pub live can_start_over = @current.can_start_over()
pub live status = @round.status()
pub live beats = @round.figure.beats
pub live next_flat = @progress.way_on_from(@flat)

// The beat that the broom is under. In a round that's picked up again, it's at the last knock.
pub var aim = @round.knocks.last() else 0
pub var swings = 0

// The broom stays where it has just knocked, and it would be alarming to show a clash there.
pub live is_previewing = @status == :open and not @round.knocks.has(@aim)

// Where choosing the attic leads. A half-played round there stays, whatever another tab has saved.
pub live attic: Flat = match @flat {
  :attic(_) if @current.is_half_played() => @flat
  :attic(_) if @status == :complete => @next_flat
  else => @progress.attic()
}

pub fn visit(chosen: Flat) {
  play = @progress.play_in(chosen)
  if chosen != @flat { @aim = play.round.knocks.last() else 0 }
  @current.visit(play)
}

pub fn move_on() {
  if @status == :complete { visit(@next_flat) }
}

pub fn aim_at(beat: Int) { @aim = beat.floor_mod(@beats) }

pub fn knock(beat: Int) {
  aim_at(beat)
  reply = @current.knock(@aim)
  if reply != :stopped { @swings += 1 }
  if reply == :answered { save_move(dismisses_loss: @progress.has_loss) }
}

pub fn take_back() {
  has_knock = not @round.knocks.is_empty()
  @current.take_back()
  if has_knock { save_move() }
}

pub fn start_over() {
  if not @can_start_over { return }
  @current.start_over()
  save_move()
}

pub fn ask_for_hint() {
  aim_at(@current.ask_for_hint() else return)
  save_move()
}

// This replaces the flat's kept round, which may be another tab's. So it isn't called for a press
// that's refused, or that has nothing to do.
fn save_move(dismisses_loss: Bool = false) {
  @saved.read_again()
  if @is_damaged {
    @salvaged.read_again()
    @saved.set(@salvaged.value)
  }

  played = @current
  @saved.change(it => {
    it.record(played)
    it.keep(played)
    if dismisses_loss { it.dismiss_loss() }
  })
}
