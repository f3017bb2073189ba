// The guests who have been brought in, and what has been won with each.
import json { Json }
import ./figure { fills }
import ./guests { Guest }
import ./round { Round }

// A place in the list. It's a record so that it can be found by itself in a damaged save.
pub data Listing { listed: Guest }
pub Listing is Json

// The knocks that last filled a guest's bar, as a floor's Finish has.
pub data GuestFinish { guest: Guest, knocks: List<Int>, has_star: Bool }
pub GuestFinish is Json

fn GuestFinish.round(self) -> Round? { Round.filled_by(@guest, @knocks) }

// The oldest listing comes first.
pub type GuestBook { listings: List<Listing> = [], roses: List<GuestFinish> = [] }
  // No guest is listed twice. It's spelled out so that a save is tested against it as it's read.
  // allow(slow-guard): it's this browser's own save, and reading a guest takes a search anyway.
  claim every later in 0..@listings.size {
    every earlier in 0..later { @listings[earlier].listed != @listings[later].listed }
  }

pub GuestBook is Json

pub fn GuestBook.new() -> GuestBook { GuestBook {} }

pub fn GuestBook.is_sound(self) -> Bool {
  claim result == @roses.all(finish => fills(finish.guest, finish.knocks))

  @roses.all(finish => finish.round() is not none)
}

pub fn GuestBook.newest_first(self) -> List<Guest> {
  @listings.map(listing => listing.listed).reversed()
}

pub fn GuestBook.has(self, guest: Guest) -> Bool {
  claim result == @newest_first().has(guest)

  @listings.any(listing => listing.listed == guest)
}

pub fn GuestBook.welcome(edit self, guest: Guest) {
  // A new guest goes to the top, and one that's listed leaves the order alone.
  claim if old @has(guest) {
    self == old self
  } else {
    @newest_first() == [guest] + old @newest_first()
  }

  claim @roses == old @roses

  if not @has(guest) { @listings.push(Listing { listed: guest }) }
}

fn GuestBook.finish_of(self, guest: Guest) -> GuestFinish? {
  @roses.last_where(finish => finish.guest == guest)
}

// The round whose rose is shown beside this guest.
pub fn GuestBook.finished_round(self, guest: Guest) -> Round? {
  claim (result is not none) == (@finish_of(guest) is some(finish) and fills(guest, finish.knocks))
  claim if result is some(round) {
    round.figure == guest and @finish_of(guest)?.knocks == round.knocks
  }

  (try @finish_of(guest)).round()
}

pub fn GuestBook.has_star(self, guest: Guest) -> Bool {
  @finish_of(guest)?.has_star == true and @finished_round(guest) is not none
}

pub fn GuestBook.record(edit self, guest: Guest, knocks: [Int], is_flawless: Bool) {
  proved require fills(guest, knocks)
  claim @finished_round(guest)?.knocks == knocks
  claim @has_star(guest) == (is_flawless or old @has_star(guest))
  claim every other: Guest { other == guest or @finish_of(other) == old @finish_of(other) }
  claim @listings == old @listings

  has_star = is_flawless or @has_star(guest)
  @roses.retain(finish => finish.guest != guest)
  @roses.push(GuestFinish { guest, knocks, has_star })
}

pub fn GuestBook.remove(edit self, guest: Guest) {
  claim @listings == (old @listings).filter(listing => listing.listed != guest)
  claim @finished_round(guest) is none and not @has_star(guest)
  claim every other: Guest { other == guest or @finish_of(other) == old @finish_of(other) }

  @listings.retain(listing => listing.listed != guest)
  @roses.retain(finish => finish.guest != guest)
}

// What's left of the book in a damaged save. A guest that has a good finish is listed, whatever has
// become of its listing.
pub fn GuestBook.salvaged(listings: [Listing], finishes: [GuestFinish]) -> GuestBook {
  claim result.roses == finishes.filter(finish => fills(finish.guest, finish.knocks))
  claim every guest: Guest {
    result.has(guest)
      == (listings.any(listing => listing.listed == guest)
        or result.roses.any(finish => finish.guest == guest))
  }

  var book = GuestBook { roses: finishes.filter(finish => finish.round() is not none) }
  for guest in listings.map(listing => listing.listed) + book.roses.map(finish => finish.guest) {
    book.welcome(guest)
  }

  book
}

// Whether this guest has the same rose and star in both books.
pub spec fn has_same_finish(one: GuestBook, other: GuestBook, guest: Guest) -> Bool {
  one.finished_round(guest) == other.finished_round(guest)
    and one.has_star(guest) == other.has_star(guest)
}
