// The places that can be visited, and who's at home in each.
import json { Json }
import ./guests { Guest, dancer_of }
import ./lodgers { lodger }
import ./neighbors { Floor, Neighbor, living_on }

// The attic has a different lodger on each visit, and each guest has a flat to itself.
pub type Flat = floor(Floor) | attic(visit: u32) | guest(Guest)
pub Flat is Json

// The attic is one flat, whoever is lodging there.
pub fn is_same_flat(one: Flat, other: Flat) -> Bool {
  one == other or (one is :attic(_) and other is :attic(_))
}

pub fn neighbor_in(flat: Flat) -> Neighbor {
  claim if flat is :floor(floor) { result == living_on(floor) }
  claim if flat is :attic(visit) { result == lodger(visit) }
  claim if flat is :guest(guest) { result == dancer_of(guest) and result.round.figure == guest }
  claim never panics except ["deep recursion"]
  claim terminates

  match flat {
    :floor(floor) => living_on(floor)
    :attic(visit) => lodger(visit)
    :guest(guest) => dancer_of(guest)
  }
}
