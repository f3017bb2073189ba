// The heading over the stage.
import test_tabs { css, open_tab }
import ./playing { go_to }

with test_tabs

test "the heading spells out the neighbor's figure" {
  tab = open_tab("/")
  expect tab.texts(css("figcaption")) == ["2 taps to each knock, in a bar of 6"]
  expect tab.attribute(css(".score"), "aria-label")
    == "A knock on beat 1 is answered on beats 1 and 2"
}

test "the heading shows the taps and rests in order" {
  tab = open_tab("/")
  go_to(tab, 3)
  for place in 1..=6 {
    expect tab.count(css(".score .tap:nth-child({place})")) == Int(place is 1 | 5 | 6)
  }
}
