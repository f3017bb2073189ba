// A round as it's being played: whose it is, what's said about it, and whether it can earn a star.
import ./counting { each_answer_counts }
import ./figure { fills, interlocks }
import ./flats { Flat, neighbor_in }
import ./neighbors { Neighbor }
import ./round { Nudge, Reply, Round, can_be_played, nudged }
import ./search { can_complete }
import ./voices { letter_of, letters_differ, voice_count }

// Something to say about the player's latest move, until they make another.
pub type Remark = clash(knock: Int) | hint(beat: Int) | no_room(Nudge)

pub type Play {
  pub readonly flat: Flat,
  pub readonly neighbor: Neighbor,
  pub readonly round: Round,
  pub readonly remark: Remark?,
  // Whether there's been no hint and no dead end since the fresh start.
  pub readonly is_flawless: Bool,
}
  // The figure on the bar is that of whoever lives in this flat.
  claim @neighbor == neighbor_in(@flat) and @round.figure == @neighbor.round.figure
  claim if @flat is :guest(guest) { @round.figure == guest }
  // A remark is true of the bar as it is now, and isn't left over from an earlier one.
  claim if @remark is some(:hint(beat)) {
    @round.figure.has_beat(beat) and can_complete(@round.figure, @round.knocks + [beat])
  }
  claim if @remark is some(:clash(knock)) {
    @round.figure.has_beat(knock) and not interlocks(@round.figure, @round.knocks + [knock])
  }
  claim if @remark is some(:no_room(way)) {
    @round.can_nudge() and not interlocks(@round.figure, nudged(@round, way))
  }
  // A dead end or a hint costs the star, and only a fresh start brings it back within reach.
  claim if @is_flawless {
    @round.status() != :dead_end and @remark is not some(:hint(_))
  }
  claim every method except [start_over, visit] { old @is_flawless or not @is_flawless }

pub spec fn is_fresh(play: Play) -> Bool {
  play.round.knocks.is_empty() and play.remark is none and play.is_flawless
}

pub fn Play.new(flat: Flat) -> Play {
  claim result.flat == flat and is_fresh(result)

  neighbor = neighbor_in(flat)
  Play { flat, neighbor, round: neighbor.round, remark: none, is_flawless: true }
}

// Picks a round up where it was left. Returns none if play couldn't have left it so.
pub fn Play.resumed(flat: Flat, knocks: [Int], is_flawless: Bool) -> Play? {
  spec figure = neighbor_in(flat).round.figure
  claim (result is not none)
    == (can_be_played(figure, knocks) and (can_complete(figure, knocks) or not is_flawless))
  claim if result is some(play) {
    play.flat == flat
      and play.round.knocks == knocks
      and play.is_flawless == is_flawless
      and play.remark is none
  }

  neighbor = neighbor_in(flat)
  round = try neighbor.round.replayed(knocks)
  if is_flawless and round.status() == :dead_end { return none }
  Play { flat, neighbor, round, remark: none, is_flawless }
}

pub fn Play.is_half_played(self) -> Bool {
  claim result == (not fills(@round.figure, @round.knocks) and not is_fresh(self))

  @round.status() != :complete and @can_start_over()
}

// Whether starting over would change anything.
pub fn Play.can_start_over(self) -> Bool { not (@round.knocks.is_empty() and @is_flawless) }

// Choosing the flat that's already open mustn't throw away the knocks that have been made there.
pub fn Play.visit(edit self, chosen: Play) {
  claim if chosen.flat == old @flat { self == old self } else { self == chosen }

  if chosen.flat != @flat { self = chosen }
}

pub fn Play.start_over(edit self) {
  claim @flat == old @flat and is_fresh(self)

  @round.start_over()
  @remark = none
  @is_flawless = true
}

pub fn Play.knock(edit self, beat: Int) -> Reply {
  require @round.figure.has_beat(beat)
  claim @flat == old @flat
  claim (result == :stopped) == (old @round.status() != :open)
  claim (result == :clash)
    == (old @round.status() == :open and not interlocks(@round.figure, old @round.knocks + [beat]))
  claim match result {
    :answered => @round.knocks == old @round.knocks + [beat] and @remark is none
    :clash => @round == old @round and @remark == some(:clash(beat))
    :stopped => self == old self
  }

  claim @is_flawless == (old @is_flawless and @round.status() != :dead_end)

  reply = @round.knock(beat)
  match reply {
    :answered => @remark = none
    :clash => @remark = :clash(beat)
    :stopped => return reply
  }

  if @round.status() == :dead_end { @is_flawless = false }
  reply
}

pub fn Play.nudge(edit self, way: Nudge) -> Reply {
  claim @flat == old @flat
  claim (result == :stopped) == (not old @round.can_nudge())
  claim (result == :clash)
    == (old @round.can_nudge() and not interlocks(@round.figure, nudged(old @round, way)))
  claim match result {
    :answered => @round.knocks == nudged(old @round, way) and @remark is none
    :clash => self == Play { ..old self, remark: some(:no_room(way)) }
    :stopped => self == old self
  }

  // Nudging out of a dead end doesn't win the star back, any more than taking back does.
  claim @is_flawless == (old @is_flawless and @round.status() != :dead_end)

  reply = @round.nudge(way)
  match reply {
    :answered => @remark = none
    :clash => @remark = :no_room(way)
    :stopped => return reply
  }

  if @round.status() == :dead_end { @is_flawless = false }
  reply
}

pub fn Play.take_back(edit self) {
  claim @flat == old @flat and @is_flawless == old @is_flawless and @remark is none
  claim @round.knocks == (old @round.knocks)[..max(0, old @round.knocks.size - 1)]

  @round.take_back()
  @remark = none
}

// Returns the beat to try. Asking costs nothing if there's no hint to give.
pub fn Play.ask_for_hint(edit self) -> Int? {
  claim @flat == old @flat and @round == old @round
  claim (result is not none) == (@round.status() == :open)
  claim if result is some(beat) { @remark == some(:hint(beat)) } else { self == old self }

  beat = try @round.hint()
  @remark = :hint(beat)
  @is_flawless = false
  beat
}

// In any flat, each answer has a letter, and it's no other answer's.
pub proof fn answers_can_be_told_apart(play: Play, earlier: Size, later: Size) {
  require earlier < later < play.round.knocks.size
  claim later < voice_count and letter_of(earlier) != letter_of(later)

  // The bar has no room for more answers than there are letters.
  each_answer_counts(play.round.figure, play.round.knocks)

  // And no letter is used twice.
  letters_differ(earlier, later)
}
