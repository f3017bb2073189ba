// How a lodger's figure is made up. A figure that fills a short bar also fills several laps of that
// bar, and goes on doing so when any of its taps is put off by whole laps.
import random
import ./figure { Figure }
import ./neighbors { has_enough_voices }
import ./round { Round }

// The first tap stays on the knock. `places` has the beats that each later one can be put off to.
pub type Seed { beats: Size, places: List<List<Size>> }
  claim always_works(@beats, [0], @places)

// There are only a few hundred ways to stretch these, and the build fails unless they all work.
pub const seeds: List<Seed> = [
  seed_of(3, "xxx", 7),
  seed_of(4, "xxxx", 6),
  seed_of(5, "xxxxx", 5),
  seed_of(8, "xx..xx", 3),
  seed_of(8, "xx..xx", 4),
  seed_of(12, "xxx...xxx", 3),
  seed_of(12, "xx..xx..xx", 3),
]

fn seed_of(lap: Size, score: Str, laps: Size) -> Seed {
  short = Figure.read(lap, score) else panic("the seed {score} is badly written")
  places = short.taps[1..].map(tap => {
    // The last tap is put off by at least a lap, so that the figure is never just its seed.
    least = if tap == short.length() - 1 { 1 } else { 0 }
    List.filled_by(laps - 1 - least, more => Size(tap + lap * (least + more)))
  })

  beats = Size(lap * laps)
  if not try_every_way(beats, [0], places) { panic("the seed {score} doesn't always stretch") }
  Seed { beats, places }
}

pub fn Seed.stretch(self, edit rng: random.Rng) -> Round {
  claim never panics except ["deep recursion"]
  claim result.knocks.is_empty() and has_enough_voices(result.figure)

  var taps: List<Size> = [0]
  for at, choices in @places {
    invariant taps.size == at + 1 and always_works(@beats, taps, @places[at..])

    taps.push(choices[rng.below(choices.size)])
  }

  round_with(@beats, taps) else panic("the build has tried these taps")
}

fn round_with(beats: Size, taps: [Size]) -> Round? {
  figure = try Figure.of(beats, taps.sorted())
  if has_enough_voices(figure) { Round.of(figure) } else { none }
}

// Whether these taps lead to a figure that can be played, whichever places are chosen for the rest.
spec fn always_works(beats: Size, taps: [Size], places: [List<Size>]) -> Bool {
  if places.is_empty() {
    return taps.size <= Size.max_items() and round_with(beats, taps) is not none
  }

  not places[0].is_empty()
    and every place in places[0] { always_works(beats, taps + [place], places[1..]) }
}

fn try_every_way(beats: Size, taps: [Size], places: [List<Size>]) -> Bool {
  claim result == always_works(beats, taps, places)

  if places.is_empty() { return round_with(beats, taps) is not none }
  for place in places[0] {
    if not try_every_way(beats, taps + [place], places[1..]) { return false }
  }

  not places[0].is_empty()
}
