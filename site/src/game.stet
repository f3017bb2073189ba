// The game that's being played, and the moves that change it. Their rules are in play.stet.
import ./flats { Flat }
import ./guests { Guest }
import ./round { Nudge }
import ./settling
import ./store

// The round that was left for the studio isn't shown, and takes no moves.
pub var is_in_studio = false

// Whether the page opened on a link that it refused, and is still saying so.
pub var has_bad_link = false

var current = store.progress.play_in(store.progress.opening())
pub live flat = @current.flat
pub live neighbor = @current.neighbor
pub live round = @current.round
pub live remark = @current.remark
pub live is_flawless = @current.is_flawless
pub live can_start_over = @current.can_start_over()
pub live status = @round.status()
pub live beats = @round.figure.beats
pub live next_flat = store.progress.way_on_from(@flat)

// The beat that the broom is under. In a round that's picked up again, it's at the last knock.
pub var aim = @round.knocks.last() else 0
pub var swings = 0

// The broom stays where it has just knocked, and it would be alarming to show a clash there.
pub live is_previewing = @status == :open and not @round.knocks.has(@aim)

// Where choosing the attic leads. A half-played round there stays, whatever another tab has saved.
pub live attic: Flat = match @flat {
  _ if @is_in_studio => store.progress.attic()
  :attic(_) if @current.is_half_played() => @flat
  :attic(_) if @status == :complete => @next_flat else panic("another lodger always comes")
  else => store.progress.attic()
}

pub fn is_at(place: Flat) -> Bool { not @is_in_studio and @flat == place }

pub fn visit(chosen: Flat) {
  play = store.progress.play_in(chosen)
  if not is_at(chosen) {
    @aim = play.round.knocks.last() else 0
    @has_bad_link = false
  }

  if @is_in_studio { @current = play } else { @current.visit(play) }
  @is_in_studio = false
  settling.stir()
}

pub fn enter_studio() {
  @is_in_studio = true
  @has_bad_link = false
  settling.stir()
}

pub fn refuse_link() { @has_bad_link = true }

pub fn play_guest(guest: Guest) {
  store.welcome(guest)
  visit(:guest(guest))
}

pub fn move_on() {
  if @status != :complete { return }
  if @next_flat is some(next) { visit(next) } else { enter_studio() }
}

pub fn aim_at(beat: Int) { @aim = beat.floor_mod(@beats) }

pub fn knock(beat: Int) {
  aim_at(beat)
  reply = @current.knock(@aim)
  if reply != :stopped { @swings += 1 }
  if reply != :answered { return }
  @has_bad_link = false
  store.save_knock(@current)
}

pub fn nudge(way: Nudge) {
  if @current.nudge(way) != :answered { return }
  aim_at(@round.knocks.last() else panic("a nudge loses no knock"))
  store.save_move(@current)
}

pub fn take_back() {
  has_knock = not @round.knocks.is_empty()
  @current.take_back()
  if has_knock { store.save_move(@current) }
}

pub fn start_over() {
  if not @can_start_over { return }
  @current.start_over()
  store.save_move(@current)
}

pub fn ask_for_hint() {
  aim_at(@current.ask_for_hint() else return)
  store.save_move(@current)
}
