// What the player has done so far, which is kept in the browser.
import json { Json }
import ./drafts { Draft, first_draft }
import ./figure { fills }
import ./finishes {
  Finish, FloorFinish, fills_its_bar, finish_of, has_star_for, record_finish, rose_of,
}
import ./flats { Flat, is_same_flat, neighbor_in }
import ./guest_book { GuestBook, has_same_finish }
import ./guests { Guest }
import ./neighbors { Floor, floors, living_on }
import ./play { Play, is_fresh }
import ./round { Round, can_be_played }
import ./search { can_complete }

// A half-played round, as its latest move left it.
pub data Kept { flat: Flat, knocks: List<Int>, is_flawless: Bool }
pub Kept is Json

// Storage can hold anything, so a round counts only if play could have left it half-played.
spec fn could_be_left(kept: Kept) -> Bool {
  figure = neighbor_in(kept.flat).round.figure
  can_be_played(figure, kept.knocks)
    and not fills(figure, kept.knocks)
    and (not kept.is_flawless or (kept.knocks.size > 0 and can_complete(figure, kept.knocks)))
}

fn Kept.is_sound(self) -> Bool {
  claim result == could_be_left(self)

  @resumed() is not none
}

fn Kept.resumed(self) -> Play? {
  claim (result is not none) == could_be_left(self)

  play = try Play.resumed(@flat, @knocks, @is_flawless)
  if play.is_half_played() { play } else { none }
}

pub type Progress {
  finishes: List<FloorFinish> = [],
  pub readonly lodgers_met: u32 = 0,
  rounds: List<Kept> = [],
  latest_move: Flat? = none,
  // Whether some of a save couldn't be read, and the player is still being told so.
  pub readonly has_loss: Bool = false,
  pub readonly draft: Draft = first_draft,
  pub readonly guests: GuestBook = GuestBook(),
}
  // Nothing that has been won is ever taken away.
  claim every method { @lodgers_met >= old @lodgers_met }
  claim every method {
    every floor: Floor {
      (is_finished(self, floor) or not is_finished(old self, floor))
        and (is_starred(self, floor) or not is_starred(old self, floor))
    }
  }
  // Nor is a guest, or its rose or star, except by Remove.
  claim every method except [remove_guest] {
    every guest: Guest {
      (@guests.has(guest) or not old @guests.has(guest))
        and (@guests.finished_round(guest) is not none or old @guests.finished_round(guest) is none)
        and (@guests.has_star(guest) or not old @guests.has_star(guest))
    }
  }

pub Progress is Json

pub fn Progress.new() -> Progress { Progress {} }

// Whether play could have made every part of it.
pub fn Progress.is_sound(self) -> Bool {
  claim result
    == (@finishes.all(finish => fills_its_bar(finish))
      and @rounds.all(kept => could_be_left(kept))
      and @guests.is_sound())

  @finishes.all(finish => finish.is_sound())
    and @rounds.all(kept => kept.is_sound())
    and @guests.is_sound()
}

// What's left of a damaged save, given the parts of it that could be read.
pub fn Progress.salvaged(
  finishes: [FloorFinish],
  lodgers_met: u32,
  rounds: [Kept],
  latest_move: Flat?,
  draft: Draft,
  take guests: GuestBook,
) -> Progress {
  // Each part stands or falls alone, whatever is wrong with the others.
  claim result.finishes == finishes.filter(finish => fills_its_bar(finish))
  claim every kept: Kept {
    result.rounds.has(kept) == (rounds.has(kept) and could_be_left(kept))
  }

  claim result.lodgers_met == lodgers_met and result.latest_move == latest_move and result.has_loss
  claim result.draft == draft
  claim every guest: Guest {
    has_same_finish(result.guests, old guests, guest)
      and result.guests.has(guest)
        == (old guests.has(guest)
          or rounds.any(kept => kept.flat == :guest(guest) and could_be_left(kept)))
  }

  // So a floor that has a good finish is finished, and a flat that has a good round keeps one.
  claim every floor: Floor {
    is_finished(result, floor)
      == finishes.any(finish => finish.floor == floor and fills_its_bar(finish))
  }

  claim every kept in rounds {
    if could_be_left(kept) { result.kept_in(kept.flat) is not none }
  }

  // A guest that has a good round is listed, so that there's a way back to it.
  good_rounds = rounds.filter(kept => kept.is_sound())
  for at, kept in good_rounds {
    invariant every guest: Guest {
      has_same_finish(guests, old guests, guest)
        and guests.has(guest)
          == (old guests.has(guest) or good_rounds[..at].any(it => it.flat == :guest(guest)))
    }

    if kept.flat is :guest(guest) { guests.welcome(guest) }
  }

  Progress {
    finishes: finishes.filter(finish => finish.is_sound()),
    lodgers_met,
    rounds: good_rounds,
    latest_move,
    has_loss: true,
    draft,
    guests,
  }
}

pub fn Progress.dismiss_loss(edit self) {
  claim self == Progress { ..old self, has_loss: false }

  @has_loss = false
}

// This isn't a move, and changes nothing else.
pub fn Progress.set_draft(edit self, draft: Draft) {
  claim self == Progress { ..old self, draft }

  @draft = draft
}

// Lists the guest, if it's new. This isn't a move either.
pub fn Progress.welcome(edit self, guest: Guest) {
  claim self == Progress { ..old self, guests: @guests } and @guests.has(guest)
  claim every other: Guest { has_same_finish(@guests, old @guests, other) }
  claim @guests.newest_first()
    == if old @guests.has(guest) {
      old @guests.newest_first()
    } else {
      [guest] + old @guests.newest_first()
    }

  @guests.welcome(guest)
}

pub fn Progress.remove_guest(edit self, guest: Guest) {
  // Its rose, star and round are forgotten.
  claim not @guests.has(guest) and @guests.finished_round(guest) is none
  claim is_fresh(@play_in(:guest(guest)))

  // Nothing else is.
  claim self == Progress { ..old self, guests: @guests, rounds: @rounds }
  claim every other: Flat {
    other == :guest(guest) or @kept_in(other) == old @kept_in(other)
  }

  claim every other: Guest {
    other == guest
      or (has_same_finish(@guests, old @guests, other)
        and @guests.has(other) == old @guests.has(other))
  }

  @guests.remove(guest)
  flat = Flat.guest(guest)
  @rounds.retain(kept => kept.flat != flat)
}

// Storage can hold anything, so a floor counts only if the knocks that were saved fill its bar.
pub spec fn is_finished(progress: Progress, floor: Floor) -> Bool {
  finish_of(progress.finishes, floor) is some(finish)
    and fills(living_on(floor).round.figure, finish.knocks)
}

pub spec fn is_starred(progress: Progress, floor: Floor) -> Bool {
  is_finished(progress, floor) and finish_of(progress.finishes, floor)?.has_star == true
}

// The round whose rose is shown on this floor.
pub fn Progress.finished_round(self, floor: Floor) -> Round? {
  claim (result is not none) == is_finished(self, floor)
  claim if result is some(round) {
    round.figure == living_on(floor).round.figure
      and fills(round.figure, round.knocks)
      and finish_of(@finishes, floor)?.knocks == round.knocks
  }

  rose_of(@finishes, floor)
}

pub fn Progress.has_star(self, floor: Floor) -> Bool {
  claim result == is_starred(self, floor)

  has_star_for(@finishes, floor)
}

// Does nothing unless the bar is full.
pub fn Progress.record(edit self, play: Play) {
  spec is_full = fills(play.round.figure, play.round.knocks)

  // A star is given for a flawless round on that floor, and for nothing else.
  claim every floor: Floor {
    is_starred(self, floor)
      == (is_starred(old self, floor)
        or (is_full and play.flat == :floor(floor) and play.is_flawless))
  }

  // That floor keeps this rose, and the others keep their own.
  claim every floor: Floor {
    if is_full and play.flat == :floor(floor) {
      is_finished(self, floor) and finish_of(@finishes, floor)?.knocks == play.round.knocks
    } else {
      finish_of(@finishes, floor) == finish_of(old @finishes, floor)
    }
  }

  // A lodger is counted once, however often their bar is filled.
  claim if is_full and play.flat is :attic(visit) {
    @lodgers_met == max(old @lodgers_met, min(visit + 1, u32.max_value()))
  } else {
    @lodgers_met == old @lodgers_met
  }

  // A guest's rose and star go by the same rules, and are that guest's alone.
  claim every guest: Guest {
    if is_full and play.flat == :guest(guest) {
      @guests.finished_round(guest)?.knocks == play.round.knocks
        and @guests.has_star(guest) == (play.is_flawless or old @guests.has_star(guest))
    } else {
      has_same_finish(@guests, old @guests, guest)
    }
  }

  claim @rounds == old @rounds and @latest_move == old @latest_move and @draft == old @draft

  if play.round.status() != :complete { return }
  match play.flat {
    :floor(floor) => record_finish(edit @finishes, floor, play.round.knocks, play.is_flawless)
    :attic(visit) => @lodgers_met = max(@lodgers_met, visit.saturating_add(1))
    :guest(guest) => @guests.record(guest, play.round.knocks, play.is_flawless)
  }
}

// The half-played round that this flat keeps. In the attic, it may be with another lodger.
fn Progress.kept_in(self, flat: Flat) -> Play? {
  kept = try @rounds.last_where(kept => is_same_flat(kept.flat, flat))
  kept.resumed()
}

// The round that's on the bar on arriving in this flat.
pub fn Progress.play_in(self, flat: Flat) -> Play {
  claim result.flat == flat and result.remark is none
  claim result.is_half_played() or is_fresh(result)

  if @kept_in(flat) is some(play) and play.flat == flat { play } else { Play(flat) }
}

// Whether this flat is marked as keeping a round.
pub fn Progress.is_half_played(self, flat: Flat) -> Bool {
  claim result == @play_in(flat).is_half_played()

  @kept_in(flat)?.flat == flat
}

// The attic opens on its half-played round, or else on the first lodger who hasn't been met.
pub fn Progress.attic(self) -> Flat {
  claim result is :attic(visit) and (visit == @lodgers_met or @play_in(result).is_half_played())

  unmet = Flat.attic(@lodgers_met)
  @kept_in(unmet)?.flat else unmet
}

// Where the page opens.
pub fn Progress.opening(self) -> Flat {
  if @latest_move is some(flat) and @play_in(flat).is_half_played() { flat } else { @flat_after(0) }
}

// Notes the move that has just been made, in place of whatever round that flat was keeping.
pub fn Progress.keep(edit self, play: Play) {
  // A half-played round comes back as it was left, and is where the page and the attic open.
  claim if play.is_half_played() {
    @play_in(play.flat).round == play.round
      and @play_in(play.flat).is_flawless == play.is_flawless
      and @opening() == play.flat
      and if play.flat is :attic(_) { @attic() == play.flat }
  } else {
    is_fresh(@play_in(play.flat)) and @opening() == @flat_after(0)
  }

  // Leaving never wins back a lost star, until the bar has been filled.
  claim if @play_in(play.flat).is_flawless {
    play.is_flawless or fills(play.round.figure, play.round.knocks)
  }

  // Every other flat keeps its own round and still opens on it, and nothing else is touched.
  claim every other: Flat {
    is_same_flat(other, play.flat) or @kept_in(other) == old @kept_in(other)
  }

  claim every other: Flat {
    is_same_flat(other, play.flat) or @play_in(other) == old @play_in(other)
  }

  claim @finishes == old @finishes and @lodgers_met == old @lodgers_met and @draft == old @draft
  claim every guest: Guest {
    has_same_finish(@guests, old @guests, guest)
      and @guests.has(guest) == (old @guests.has(guest) or play.flat == :guest(guest))
  }

  // Another tab may have removed the guest.
  if play.flat is :guest(guest) { @guests.welcome(guest) }
  @latest_move = play.flat
  @rounds.retain(kept => not is_same_flat(kept.flat, play.flat))
  if not play.is_half_played() { return }
  @rounds.push(Kept { flat: play.flat, knocks: play.round.knocks, is_flawless: play.is_flawless })
}

// The lowest unfinished floor above this one, or else the lowest below it, or else the attic.
pub fn Progress.flat_after(self, floor: Int) -> Flat {
  claim match result {
    :floor(next) => next != floor and not is_finished(self, next)
    else => result == @attic()
  }

  // No floor that's still to be done is passed over.
  claim every other: Floor {
    if other != floor and not is_finished(self, other) {
      result is :floor(next)
        and if other > floor { floor < next <= other } else { floor < next or next <= other }
    }
  }

  waiting = floors().filter(other => other != floor and @finished_round(other) is none)
  next = waiting.first_where(other => other > floor) else (waiting.first() else return @attic())
  :floor(next)
}

// Where the way on leads, once this flat's bar is full. A guest's leads to the studio, which is
// none.
pub fn Progress.way_on_from(self, flat: Flat) -> Flat? {
  // It always leads somewhere else, even if what was saved has since been wiped.
  claim result != flat
  claim match flat {
    :floor(floor) => result == @flat_after(floor)
    :attic(_) if @attic() != flat => result == @attic()
    :attic(visit) =>
      result is some(:attic(next)) and (next == @lodgers_met or visit == @lodgers_met)
    :guest(_) => result is none
  }

  match flat {
    :floor(floor) => @flat_after(floor)
    :attic(_) if @attic() != flat => @attic()
    :attic(visit) => :attic(if @lodgers_met == visit { visit +% 1 } else { @lodgers_met })
    :guest(_) => none
  }
}
