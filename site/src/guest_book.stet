// The guests who have been brought in, and what has been won with each.
import json { Json }
import ./figure { fills }
import ./finishes { Finish, GuestFinish, finish_of, has_star_for, record_finish, rose_of }
import ./guests { Guest }
import ./round { Round }

// A place in the list. It's a record so that it can be found by itself in a damaged save.
pub data Listing { listed: Guest }
pub Listing is Json

// The oldest listing comes first.
pub type GuestBook { listings: List<Listing> = [], finishes: List<GuestFinish> = [] }
  // No guest is listed twice. It's spelled out so that a save is tested against it as it's read.
  // allow(slow-guard): it's this browser's own save, and reading a guest takes a search anyway.
  claim every later in 0..@listings.size {
    every earlier in 0..later { @listings[earlier].listed != @listings[later].listed }
  }

pub GuestBook is Json { finishes as "roses" }

pub fn GuestBook.new() -> GuestBook { GuestBook {} }

pub fn GuestBook.is_sound(self) -> Bool {
  claim result == @finishes.all(finish => fills(finish.guest, finish.knocks))

  @finishes.all(finish => finish.is_sound())
}

pub fn GuestBook.newest_first(self) -> List<Guest> {
  @listings.map(listing => listing.listed).reversed()
}

pub fn GuestBook.has(self, guest: Guest) -> Bool {
  claim result == @newest_first().has(guest)

  @listings.any(listing => listing.listed == guest)
}

pub fn GuestBook.welcome(edit self, guest: Guest) {
  // A new guest goes to the top, and one that's listed leaves the order alone.
  claim if old @has(guest) {
    self == old self
  } else {
    @newest_first() == [guest] + old @newest_first()
  }

  claim @finishes == old @finishes

  if not @has(guest) { @listings.push(Listing { listed: guest }) }
}

// The round whose rose is shown beside this guest.
pub fn GuestBook.finished_round(self, guest: Guest) -> Round? {
  claim (result is not none)
    == (finish_of(@finishes, guest) is some(finish) and fills(guest, finish.knocks))
  claim if result is some(round) {
    round.figure == guest and finish_of(@finishes, guest)?.knocks == round.knocks
  }

  rose_of(@finishes, guest)
}

pub fn GuestBook.has_star(self, guest: Guest) -> Bool { has_star_for(@finishes, guest) }

pub fn GuestBook.record(edit self, guest: Guest, knocks: [Int], is_flawless: Bool) {
  proved require fills(guest, knocks)
  claim @finished_round(guest)?.knocks == knocks
  claim @has_star(guest) == (is_flawless or old @has_star(guest))
  claim every other: Guest {
    other == guest or finish_of(@finishes, other) == finish_of(old @finishes, other)
  }

  claim @listings == old @listings

  record_finish(edit @finishes, guest, knocks, is_flawless)
}

pub fn GuestBook.remove(edit self, guest: Guest) {
  claim @listings == (old @listings).filter(listing => listing.listed != guest)
  claim @finished_round(guest) is none and not @has_star(guest)
  claim every other: Guest {
    other == guest or finish_of(@finishes, other) == finish_of(old @finishes, other)
  }

  @listings.retain(listing => listing.listed != guest)
  @finishes.retain(finish => finish.guest != guest)
}

// What's left of the book in a damaged save. A guest that has a good finish is listed, whatever has
// become of its listing.
pub fn GuestBook.salvaged(listings: [Listing], finishes: [GuestFinish]) -> GuestBook {
  claim result.finishes == finishes.filter(finish => fills(finish.guest, finish.knocks))
  claim every guest: Guest {
    result.has(guest)
      == (listings.any(listing => listing.listed == guest)
        or result.finishes.any(finish => finish.guest == guest))
  }

  var book = GuestBook { finishes: finishes.filter(finish => finish.is_sound()) }
  for guest in listings.map(listing => listing.listed) + book.finishes.map(finish => finish.guest) {
    book.welcome(guest)
  }

  book
}

// Whether this guest has the same rose and star in both books.
pub spec fn has_same_finish(one: GuestBook, other: GuestBook, guest: Guest) -> Bool {
  one.finished_round(guest) == other.finished_round(guest)
    and one.has_star(guest) == other.has_star(guest)
}
