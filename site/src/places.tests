// Flats for generated tests. Few figures fill their bars, so a guest is chosen from a short list.
import ./flats { Flat }
import ./guests { Guest, guest_with }
import ./neighbors { Floor }

pub type Sample = shortest | like_floor_3 | gappy | longest

pub fn Sample.guest(self) -> Guest {
  match self {
    :shortest => guest_with(4, [1, 2])
    :like_floor_3 => guest_with(12, [1, 5, 6])
    :gappy => guest_with(18, [1, 5, 9])
    :longest => guest_with(36, List.filled_by(18, tap => Size(2 * tap + 1)))
  }
}

pub type Place = floor(Floor) | attic(u32) | guest(Sample)

pub fn Place.flat(self) -> Flat {
  match self {
    :floor(floor) => :floor(floor)
    :attic(visit) => :attic(visit)
    :guest(sample) => :guest(sample.guest())
  }
}
