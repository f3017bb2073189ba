// What the player has done so far, which is kept in the browser.
import json { Json }
import ./figure { fills }
import ./flats { Flat }
import ./neighbors { Floor, floors, living_on }
import ./round { Round }

// The knocks that last filled a floor's bar. A star is for doing so with no hint and no dead end.
pub data Finish { floor: Int, knocks: List<Int>, has_star: Bool }
Finish is Json

pub data Progress { finishes: List<Finish> = [], lodgers_met: u32 = 0 }
Progress is Json

pub fn Progress.finish_on(self, floor: Floor) -> Finish? {
  @finishes.last_where(finish => finish.floor == floor)
}

// Storage can hold anything, so a floor counts only if the knocks that were saved fill its bar.
spec fn is_finished(progress: Progress, floor: Floor) -> Bool {
  progress.finish_on(floor) is some(finish) and fills(living_on(floor).round.figure, finish.knocks)
}

pub fn Progress.has_star(self, floor: Floor) -> Bool {
  @finishes.any(finish => finish.floor == floor and finish.has_star)
}

// The round whose rose is shown on this floor.
pub fn Progress.finished_round(self, floor: Floor) -> Round? {
  claim (result is not none) == is_finished(self, floor)
  claim if result is some(round) {
    round.figure == living_on(floor).round.figure
      and fills(round.figure, round.knocks)
      and @finish_on(floor)?.knocks == round.knocks
  }

  finish = try @finish_on(floor)
  Round.filled_by(living_on(floor).round.figure, finish.knocks)
}

pub fn Progress.record(edit self, floor: Floor, take knocks: List<Int>, is_flawless: Bool) {
  // A star is never lost, and never given for anything but a flawless round on that floor.
  claim every other: Floor {
    @has_star(other) == (old @has_star(other) or (other == floor and is_flawless))
  }

  has_star = is_flawless or @has_star(floor)
  @finishes.retain(finish => finish.floor != floor)
  @finishes.push(Finish { floor, knocks, has_star })
}

pub fn Progress.meet_lodger(edit self, visit: u32) { @lodgers_met = max(@lodgers_met, visit +% 1) }

// The lowest unfinished floor above this one, or else any unfinished floor, or else the attic.
pub fn Progress.flat_after(self, floor: Int) -> Flat {
  waiting = floors().filter(other => @finished_round(other) is none)
  next = waiting.first_where(other => other > floor)
    else (waiting.first() else return :attic(@lodgers_met))
  :floor(next)
}
