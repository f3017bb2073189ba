// The attic has a new lodger for every visit, whose figure is made up on the spot.
import random
import ./neighbors { Neighbor }
import ./picking { pick, pick_look }
import ./seeds { seeds }

const titles: List<Text> = ["Aunt", "Doctor", "Cousin", "Maestro", "Sergeant", "Young", "Old"]

const names: List<Text> = [
  "Bojangle", "Marlowe", "Quill", "Nakamura", "Fig", "Santos", "Wren", "Odile",
]

// The same visit always brings the same lodger, so a reload doesn't swap the puzzle.
pub fn lodger(visit: Int) -> Neighbor {
  // There's a lodger for every visit. The search recurses only once for each knock.
  claim never panics except ["deep recursion"]
  claim terminates

  var rng = random.new(visit)
  round = pick(edit rng, seeds).stretch(edit rng)
  Neighbor {
    name: "{pick(edit rng, titles)} {pick(edit rng, names)}",
    about: "Here for one night, with a figure that nobody has rehearsed.",
    look: pick_look(edit rng),
    round,
  }
}
