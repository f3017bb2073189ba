// The attic has a new lodger for every visit, whose figure is made up on the spot.
import random
import ./figure { Figure }
import ./looks { Furniture, Hat, Look, Outfit, Skin }
import ./neighbors { Neighbor }
import ./round { Round }

// A figure that fills a short bar. It also fills several laps of that bar, and goes on doing so
// when any of its taps is put off by whole laps. That's how the long figures are made.
data Seed { beats: Size, score: Text, laps: Size }

const seeds: List<Seed> = [
  Seed { beats: 3, score: "xxx", laps: 7 },
  Seed { beats: 4, score: "xxxx", laps: 6 },
  Seed { beats: 5, score: "xxxxx", laps: 5 },
  Seed { beats: 8, score: "xx..xx", laps: 3 },
  Seed { beats: 8, score: "xx..xx", laps: 4 },
  Seed { beats: 12, score: "xxx...xxx", laps: 3 },
  Seed { beats: 12, score: "xx..xx..xx", laps: 3 },
]

const titles: List<Text> = ["Aunt", "Doctor", "Cousin", "Maestro", "Sergeant", "Young", "Old"]

const names: List<Text> = [
  "Bojangle", "Marlowe", "Quill", "Nakamura", "Fig", "Santos", "Wren", "Odile",
]

// The same visit always brings the same lodger, so a reload doesn't swap the puzzle.
pub fn lodger(visit: Int) -> Neighbor {
  var rng = random.new(visit)
  figure = stretch(pick(edit rng, seeds), edit rng)
  Neighbor {
    name: "{pick(edit rng, titles)} {pick(edit rng, names)}",
    about: "Here for one night, with a figure that nobody has rehearsed.",
    look: Look {
      hat: pick(edit rng, Hat.all),
      outfit: pick(edit rng, Outfit.all),
      skin: pick(edit rng, Skin.all),
      furniture: pick(edit rng, Furniture.all),
      wall_hue: rng.below(360),
    },
    round: Round.of(figure) else panic("a stretched figure always fills its bar"),
  }
}

fn stretch(seed: Seed, edit rng: random.Rng) -> Figure {
  short = Figure.read(seed.beats, seed.score) else panic("a seed is badly written")
  var taps: List<Size> = [0]
  for tap in short.taps[1..] {
    // The last tap is put off by at least a lap, so that the figure is never just its seed.
    least = if tap == short.length() - 1 { 1 } else { 0 }
    taps.push(tap + seed.beats * (least + rng.below(seed.laps - 1 - least)))
  }

  Figure.of(seed.beats * seed.laps, taps.sorted()) else panic("the taps stay inside the bar")
}

fn pick<T: Copy>(edit rng: random.Rng, choices: [T]) -> T { choices[rng.below(choices.size)] }
