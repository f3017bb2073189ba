import url
import ./drafts { first_draft, resized, switched }
import ./guests { guest_with }

fn opened(query: Str) -> Guest? {
  rest = query.strip_prefix("?") else query
  guest_linked(url.find_param(rest, "bar"), url.find_param(rest, "taps"))
}

test "only rising whole numbers inside the bar make a link" {
  expect opened("bar=8&taps=1,5") == guest_with(8, [1, 5])
  for taps in [
    "5,1", "0,4", "1,5,", ",1,5", "1,,5", "1;5", "1,5.0", "1,%2B5", "1,-5", "1,%205",
    "1,99999999999999999999",
  ] {
    expect opened("bar=8&taps={taps}") is none
  }

  for bar in ["8.0", "-8", "%2B8", "0x8", "8e0", "0", "4", "99999999999999999999"] {
    expect opened("bar={bar}&taps=1,5") is none
  }

  expect opened("bar=2&taps=1") is none and opened("bar=4&taps=1,2,3,4") is none
}

test "every figure in a bar of up to 12 comes through its link, exactly when it can be played" {
  for beats in 4..=12 {
    for chosen in 0..(1 << (beats - 1)) {
      var draft = resized(first_draft, beats)
      for beat in 1..beats {
        if ((chosen >> (beat - 1)) & 1) == 1 { draft = switched(draft, beat) }
      }

      if Guest.of(draft) is some(guest) {
        expect opened(query_for(guest)) == guest
      } else {
        expect opened("bar={beats}&taps={taps_written(draft.taps)}") is none
      }
    }
  }
}
