import test_tabs { css, open_tab, wait }
import ./measuring { middle_of, middle_of_beat }
import ./playing { go_to, knock }

test "each knock adds a dancer, who stands on that beat while everything is still" with test_tabs {
  tab = open_tab("/")
  tab.click("Still")
  expect tab.count(css(".listener")) == 1 and tab.count(css(".answer")) == 0
  knock(tab, [2, 5, 4])
  expect tab.count(css(".listener")) == 0 and tab.count(css(".answer")) == 2

  // The knock on 4 came at a dead end, so nobody answered it.
  for voice, beat in [2, 5] {
    dancer = middle_of(tab, css(".answer.voice-{voice}"))
    expect (dancer.x - middle_of_beat(tab, beat).x).abs() < 10.0
  }
}

test "an answer's arcs start at its knock, and come in again from the left" with test_tabs {
  tab = open_tab("/")
  tab.resize(1280, 800)
  go_to(tab, 4)
  knock(tab, [13])

  // Each of the 16 beats is 55 wide, and the gaps between Dolores's taps are 3, 1 and 3 beats.
  path = tab.attribute(css(".voice-0 > .trail"), "d") else panic("there's no trail")
  laps = path.split('M').list()[1..].map(lap => lap.split('q').list().map(Text))
  expect laps.map(lap => lap[0]) == ["687.5 212", "-192.5 212"]
  for lap in laps {
    expect lap[1..].map(arc => Text(arc.split(' ').list()[2])) == ["165", "55", "165"]
  }
}

test "a dancer is over the beat that they've just tapped, and its puff is under it" with test_tabs {
  tab = open_tab("/")
  tab.resize(1280, 800)
  go_to(tab, 4)
  knock(tab, [3])

  // A beat lasts 362.5 ms here, so the light is on beat 4, between the taps on 3 and 6.
  wait(1250ms)
  expect tab.attribute(css(".puff[data-beat='3']"), "transform") == "translate(177.5 268)"
  placed = tab.attribute(css(".answer"), "transform") else ""
  expect placed.starts_with("translate(177.5 212)")
}
