// The game that's being played, and the moves that change it. Their rules are in play.stet.
import storage
import ./drafts { Draft }
import ./flats { Flat }
import ./guests { Guest }
import ./progress { Progress }
import ./round { Nudge }
import ./saves { read_whole, salvage }
import ./settling

// Both slots read the same text, and only the first writes it. It refuses a save with any damage,
// because a slot sets aside what it can't read before writing over it. The second has what's left.
live saved = storage.slot("progress", Progress(), from_text: read_whole)
live salvaged = storage.slot("progress", Progress(), from_text: text => some(salvage(text)))
live is_damaged = @saved.is_unreadable and @saved.found is none
pub live progress = if @is_damaged { @salvaged.value } else { @saved.value }

// The round that was left for the studio isn't shown, and takes no moves.
pub var is_in_studio = false

// Whether the page opened on a link that it refused, and is still saying so.
pub var has_bad_link = false

var current = @progress.play_in(@progress.opening())
pub live flat = @current.flat
pub live neighbor = @current.neighbor
pub live round = @current.round
pub live remark = @current.remark
pub live is_flawless = @current.is_flawless
pub live can_start_over = @current.can_start_over()
pub live status = @round.status()
pub live beats = @round.figure.beats
pub live next_flat = @progress.way_on_from(@flat)

// The beat that the broom is under. In a round that's picked up again, it's at the last knock.
pub var aim = @round.knocks.last() else 0
pub var swings = 0

// The broom stays where it has just knocked, and it would be alarming to show a clash there.
pub live is_previewing = @status == :open and not @round.knocks.has(@aim)

// Where choosing the attic leads. A half-played round there stays, whatever another tab has saved.
pub live attic: Flat = match @flat {
  _ if @is_in_studio => @progress.attic()
  :attic(_) if @current.is_half_played() => @flat
  :attic(_) if @status == :complete => @next_flat else panic("another lodger always comes")
  else => @progress.attic()
}

pub fn is_at(place: Flat) -> Bool { not @is_in_studio and @flat == place }

pub fn visit(chosen: Flat) {
  play = @progress.play_in(chosen)
  if not is_at(chosen) {
    @aim = play.round.knocks.last() else 0
    @has_bad_link = false
  }

  if @is_in_studio { @current = play } else { @current.visit(play) }
  @is_in_studio = false
  settling.stir()
}

pub fn enter_studio() {
  @is_in_studio = true
  @has_bad_link = false
  settling.stir()
}

pub fn refuse_link() { @has_bad_link = true }

pub fn play_guest(guest: Guest) {
  save(it => it.welcome(guest))
  visit(:guest(guest))
}

pub fn remove_guest(guest: Guest) { save(it => it.remove_guest(guest)) }

pub fn set_draft(draft: Draft) {
  if draft != @progress.draft { save(it => it.set_draft(draft)) }
}

pub fn move_on() {
  if @status != :complete { return }
  if @next_flat is some(next) { visit(next) } else { enter_studio() }
}

pub fn aim_at(beat: Int) { @aim = beat.floor_mod(@beats) }

pub fn knock(beat: Int) {
  aim_at(beat)
  reply = @current.knock(@aim)
  if reply != :stopped { @swings += 1 }
  if reply != :answered { return }
  @has_bad_link = false
  save_move(dismisses_loss: @progress.has_loss)
}

pub fn nudge(way: Nudge) {
  if @current.nudge(way) != :answered { return }
  aim_at(@round.knocks.last() else panic("a nudge loses no knock"))
  save_move()
}

pub fn take_back() {
  has_knock = not @round.knocks.is_empty()
  @current.take_back()
  if has_knock { save_move() }
}

pub fn start_over() {
  if not @can_start_over { return }
  @current.start_over()
  save_move()
}

pub fn ask_for_hint() {
  aim_at(@current.ask_for_hint() else return)
  save_move()
}

// This replaces the flat's kept round, which may be another tab's. So it isn't called for a press
// that's refused, or that has nothing to do.
fn save_move(dismisses_loss: Bool = false) {
  played = @current
  save(it => {
    it.record(played)
    it.keep(played)
    if dismisses_loss { it.dismiss_loss() }
  })
}

fn save(make_change: pure fn(edit Progress)) {
  @saved.read_again()
  if @is_damaged {
    @salvaged.read_again()
    @saved.set(@salvaged.value)
  }

  @saved.change(make_change)
}
