// A guest dances a figure from the studio, and is known by that figure alone.
import random
import ./drafts { Draft, is_playable }
import ./neighbors { Neighbor }
import ./picking { pick, pick_look }
import ./round { Round }

// Nothing can make a guest of a figure that the studio would refuse, not even a link or a save.
pub type Guest = Draft where is_playable(it)

// Friends know each other's guests by name, so any change to these lists would rename them.
const first_names: List<Text> = [
  "Ada", "Bruno", "Cleo", "Dev", "Esme", "Femi", "Gus", "Hana", "Ivo", "Juno", "Kofi", "Lena",
  "Milo", "Nia", "Otto", "Priya", "Rafa", "Suki", "Theo", "Uma", "Vera", "Wen", "Yara", "Zeb",
]

const last_names: List<Text> = [
  "Shuffle", "Brush", "Flap", "Stomp", "Scuff", "Riff", "Chug", "Wing", "Paddle", "Heel", "Toe",
  "Buffalo", "Roll", "Skip", "Dig", "Hop", "Shim", "Waltz", "Click", "Slide",
]

pub fn dancer_of(guest: Guest) -> Neighbor {
  claim result.round.figure == guest
  claim never panics except ["deep recursion"]
  claim terminates

  var seed = Int(guest.beats)
  for tap in guest.taps { seed = seed *% 37 +% Int(tap) }
  var rng = random.new(seed)
  Neighbor {
    name: "{pick(edit rng, first_names)} {pick(edit rng, last_names)}",
    about: "Up from the studio, with a homemade figure.",
    look: pick_look(edit rng),
    round: Round.of(guest) else panic("a guest's figure fills its bar"),
  }
}
