// The part of an address that holds a guest's figure. Beats are counted from 1 there.
import ./drafts { BarLength, Draft }
import ./figure { Figure }
import ./guests { Guest }

pub fn query_for(guest: Guest) -> Text { "?bar={guest.beats}&taps={taps_written(guest.taps)}" }

// Whether the text is these taps, in digits, with a comma between each and the next.
spec fn spells(text: Str, taps: [Size]) -> Bool {
  parts = text.parts(',')
  parts.size == taps.size and every at, tap in taps { parts[at].parse_digits(10) == tap + 1 }
}

fn taps_written(taps: [Size]) -> Text {
  require taps.size > 0
  claim spells(result, taps)

  var text = "{taps[0] + 1}"
  for at in 1..taps.size {
    invariant spells(text, taps[..at])

    text.add(",{taps[at] + 1}")
  }

  text
}

fn taps_read(text: Str) -> List<Size>? {
  claim if result is some(taps) { spells(text, taps) }
  claim every taps: List<Size> {
    if spells(text, taps) { result == taps }
  }

  var taps = List<Size>()
  for part in text.split(',').list() {
    beat = try part.bytes.parse_digits(10)
    taps.push(try Size.of(beat - 1))
  }

  taps
}

// Returns none if the link lacks a part, breaks the form, or has a figure that can't be played.
pub fn guest_linked(bar: Str?, taps: Str?) -> Guest? {
  // A link brings a guest exactly when it spells out that guest's figure.
  claim every guest: Guest {
    (result == guest)
      == (bar is some(digits)
        and digits.bytes.parse_digits(10) == guest.beats
        and taps is some(text)
        and spells(text, guest.taps))
  }

  beats = try BarLength.of(try (try bar).bytes.parse_digits(10))
  Guest.of(try Draft.of(try Figure.of(beats, try taps_read(try taps))))
}

// The two parts of a copied link bring exactly the same figure.
pub proof fn link_reads_back(guest: Guest) {
  claim guest_linked("{guest.beats}", taps_written(guest.taps)) == guest
}
