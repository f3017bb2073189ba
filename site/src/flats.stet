// The places that can be visited, and who's at home in each.
import ./lodgers { lodger }
import ./neighbors { Floor, Neighbor, living_on }

// The attic has a different lodger on each visit.
pub type Flat = floor(Floor) | attic(visit: u32)

pub fn neighbor_in(flat: Flat) -> Neighbor {
  claim if flat is :floor(floor) { result == living_on(floor) }
  claim if flat is :attic(visit) { result == lodger(visit) }
  claim never panics except ["deep recursion"]
  claim terminates

  match flat {
    :floor(floor) => living_on(floor)
    :attic(visit) => lodger(visit)
  }
}
