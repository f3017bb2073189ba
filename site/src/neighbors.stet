// The people who live upstairs, and the figures that they dance.
import ./figure { Figure }
import ./looks { Look }
import ./round { Round }
import ./voices { voice_count }

// A Round can only be made from a figure that fills its bar, so every neighbor's figure does.
pub data Neighbor { name: Text, about: Text, look: Look, round: Round }
  where round.knocks.is_empty() and has_enough_voices(round.figure)

// Whether there's a letter and a color for each of the answers that it takes to fill the bar.
pub fn has_enough_voices(figure: Figure) -> Bool {
  figure.beats.ceil_div(voice_count) <= figure.taps.size
}

pub const floor_count = 10
pub type Floor = Int where 1 <= it <= floor_count

// This is worked out by the build, which fails if one of the figures can't fill its bar.
const residents: List<Neighbor> = [
  resident("Little Pip", "Six years old, and up well past bedtime.", 6, "xx", Look {
    hat: :propeller,
    outfit: :trousers,
    skin: :fair,
    furniture: :books,
    wall_hue: 190,
  }),
  resident("Mrs. Okafor", "She leaves a gap just wide enough for herself.", 12, "x.x", Look {
    hat: :bun,
    outfit: :skirt,
    skin: :dark,
    furniture: :plant,
    wall_hue: 335,
  }),
  resident("Mr. Finch", "A bank clerk by day. He takes one step, and thinks.", 12, "x...xx", Look {
    hat: :bowler,
    outfit: :trousers,
    skin: :fair,
    furniture: :clock,
    wall_hue: 155,
  }),
  resident("Dolores", "She has never kept an even step in her life.", 16, "x..xx..x", Look {
    hat: :afro,
    outfit: :skirt,
    skin: :brown,
    furniture: :lamp,
    wall_hue: 280,
  }),
  resident("Chef Anatole", "He dances while the soufflé rises.", 20, "x...x..xx..x", Look {
    hat: :toque,
    outfit: :trousers,
    skin: :tan,
    furniture: :plant,
    wall_hue: 18,
  }),
  resident("Madame Zora", "She saw your next knock coming.", 24, "x...x....x...x", Look {
    hat: :turban,
    outfit: :skirt,
    skin: :tan,
    furniture: :lamp,
    wall_hue: 255,
  }),
  resident(
    "Captain Ito",
    "Forty years at sea, and the floor still rolls.",
    24,
    "x.....xx...x.x...x",
    Look { hat: :sailor, outfit: :trousers, skin: :tan, furniture: :clock, wall_hue: 210 },
  ),
  resident(
    "Miss Lulu",
    "A flurry, a long glide, and one last word.",
    30,
    "xx..x..x..........x",
    Look { hat: :feather, outfit: :skirt, skin: :fair, furniture: :piano, wall_hue: 350 },
  ),
  resident(
    "Professor Adeyemi",
    "He holds that dancing is mostly rests.",
    32,
    "x........x...x......x",
    Look { hat: :beret, outfit: :trousers, skin: :dark, furniture: :books, wall_hue: 130 },
  ),
  resident(
    "The Great Orsini",
    "Top of the bill, and top of the stairs.",
    36,
    "x.....x....x.....x....x.....x",
    Look { hat: :top_hat, outfit: :trousers, skin: :brown, furniture: :piano, wall_hue: 300 },
  ),
]

fn resident(name: Str, about: Str, beats: Size, score: Str, look: Look) -> Neighbor {
  figure = Figure.read(beats, score) else panic("{name}'s figure is badly written")
  round = Round.of(figure) else panic("{name}'s figure can't fill its bar")
  Neighbor { name, about, look, round }
}

pub fn living_on(floor: Floor) -> Neighbor { residents[floor - 1] }

pub fn floors() -> List<Floor> { List.filled_by(floor_count, below => Floor(below + 1)) }
