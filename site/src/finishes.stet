// Roses and stars, which are found, checked and won by one rule on a floor and with a guest.
import json { Json }
import ./figure { fills }
import ./guests { Guest }
import ./neighbors { Floor, living_on }
import ./round { Round }

// The knocks that last filled a bar, which its rose is drawn from. A star is for filling it, then
// or before, with no hint and no dead end.
pub trait Finish: Copy + Owned {
  type Owner: Copy + Equal
  pure new(owner: Self.Owner, knocks: [Int], has_star: Bool) -> Self
  pure is_for(self, owner: Self.Owner) -> Bool
  pure is_starred(self) -> Bool

  // Storage can hold anything, so this is none unless the knocks fill the owner's bar.
  pure round(self) -> Round?
}

pub fn Finish.is_sound(self) -> Bool { @round() is not none }

pub fn finish_of<F: Finish>(finishes: [F], owner: F.Owner) -> F? {
  finishes.last_where(finish => finish.is_for(owner))
}

// The round whose rose is shown beside this owner.
pub fn rose_of<F: Finish>(finishes: [F], owner: F.Owner) -> Round? {
  (try finish_of(finishes, owner)).round()
}

pub fn has_star_for<F: Finish>(finishes: [F], owner: F.Owner) -> Bool {
  finish_of(finishes, owner) is some(finish) and finish.is_starred() and finish.is_sound()
}

// The new rose takes the old one's place, but a star that has been won stays.
pub fn record_finish<F: Finish>(
  edit finishes: List<F>,
  owner: F.Owner,
  knocks: [Int],
  is_flawless: Bool,
) {
  has_star = is_flawless or has_star_for(finishes, owner)
  finishes.retain(finish => not finish.is_for(owner))
  finishes.push(F.new(owner, knocks, has_star))
}

// There are two records because the saved text names a floor and a guest differently.
pub data FloorFinish { floor: Int, knocks: List<Int>, has_star: Bool }
pub data GuestFinish { guest: Guest, knocks: List<Int>, has_star: Bool }
pub FloorFinish is Json
pub GuestFinish is Json

pub spec fn fills_its_bar(finish: FloorFinish) -> Bool {
  Floor.of(finish.floor) is some(floor) and fills(living_on(floor).round.figure, finish.knocks)
}

pub FloorFinish is Finish {
  fn new(floor: Int, knocks: [Int], has_star: Bool) -> FloorFinish {
    FloorFinish { floor, knocks, has_star }
  }

  fn is_for(self, floor: Int) -> Bool { @floor == floor }
  fn is_starred(self) -> Bool { @has_star }

  fn round(self) -> Round? {
    claim (result is not none) == fills_its_bar(self)
    claim if result is some(round) {
      Floor.of(@floor) is some(floor)
        and round.figure == living_on(floor).round.figure
        and round.knocks == @knocks
    }

    floor = try Floor.of(@floor)
    Round.filled_by(living_on(floor).round.figure, @knocks)
  }
}

pub GuestFinish is Finish {
  fn new(guest: Guest, knocks: [Int], has_star: Bool) -> GuestFinish {
    GuestFinish { guest, knocks, has_star }
  }

  fn is_for(self, guest: Guest) -> Bool { @guest == guest }
  fn is_starred(self) -> Bool { @has_star }
  fn round(self) -> Round? { Round.filled_by(@guest, @knocks) }
}
