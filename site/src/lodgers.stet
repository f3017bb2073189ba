// The attic has a new lodger for every visit, whose figure is made up on the spot.
import random
import ./looks { Furniture, Hat, Look, Outfit, Skin }
import ./neighbors { Neighbor }
import ./seeds { seeds }

const titles: List<Text> = ["Aunt", "Doctor", "Cousin", "Maestro", "Sergeant", "Young", "Old"]

const names: List<Text> = [
  "Bojangle", "Marlowe", "Quill", "Nakamura", "Fig", "Santos", "Wren", "Odile",
]

// The same visit always brings the same lodger, so a reload doesn't swap the puzzle.
pub fn lodger(visit: Int) -> Neighbor {
  // There's a lodger for every visit. The search recurses only once for each knock.
  claim never panics except ["deep recursion"]
  claim terminates

  var rng = random.new(visit)
  round = pick(edit rng, seeds).stretch(edit rng)
  Neighbor {
    name: "{pick(edit rng, titles)} {pick(edit rng, names)}",
    about: "Here for one night, with a figure that nobody has rehearsed.",
    look: pick_look(edit rng),
    round,
  }
}

pub fn pick_look(edit rng: random.Rng) -> Look {
  Look {
    hat: pick(edit rng, Hat.all),
    outfit: pick(edit rng, Outfit.all),
    skin: pick(edit rng, Skin.all),
    furniture: pick(edit rng, Furniture.all),
    wall_hue: rng.below(360),
  }
}

pub fn pick<T: Copy>(edit rng: random.Rng, choices: [T]) -> T {
  require not choices.is_empty()

  choices[rng.below(choices.size)]
}
