// The part of an address that holds a guest's figure. Beats are counted from 1 there.
import ./drafts { BarLength, Draft }
import ./figure { Figure }
import ./guests { Guest }

pub fn query_for(guest: Guest) -> Text { "?bar={guest.beats}&taps={taps_written(guest.taps)}" }

fn taps_written(taps: [Size]) -> Text { taps.map(tap => "{tap + 1}").join(",") }

// Returns none if the link lacks a part, breaks the form, or has a figure that can't be played.
pub fn guest_linked(bar: Str?, taps: Str?) -> Guest? {
  beats = try BarLength.of(try (try bar).bytes.parse_digits(10))
  var read = List<Size>()
  for part in (try taps).split(',') {
    beat = try part.bytes.parse_digits(10)
    read.push(try Size.of(beat - 1))
  }

  Guest.of(try Draft.of(try Figure.of(beats, read)))
}
