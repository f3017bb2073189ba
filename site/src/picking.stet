// The choices that make up a lodger or a guest. Their names and looks aren't saved, but are picked
// again from a seed each time. So any change here, even to the order of the picks, alters how they
// all look. A change to `pick` also renames them, and gives the lodgers other figures.
import random
import ./looks { Furniture, Hat, Look, Outfit, Skin }

pub fn pick_look(edit rng: random.Rng) -> Look {
  Look {
    hat: pick(edit rng, Hat.all),
    outfit: pick(edit rng, Outfit.all),
    skin: pick(edit rng, Skin.all),
    furniture: pick(edit rng, Furniture.all),
    wall_hue: rng.below(360),
  }
}

pub fn pick<T: Copy>(edit rng: random.Rng, choices: [T]) -> T {
  require not choices.is_empty()

  choices[rng.below(choices.size)]
}
