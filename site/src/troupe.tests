import test_tabs { css, open_tab }
import ./playing { knock }

test "each knock adds a dancer, who stands on that beat while everything is still" with test_tabs {
  tab = open_tab("/")
  tab.click("Still")
  expect tab.count(css(".listener")) == 1 and tab.count(css(".answer")) == 0
  knock(tab, [2, 5, 4])
  expect tab.count(css(".listener")) == 0 and tab.count(css(".answer")) == 2

  // The knock on 4 came at a dead end, so nobody answered it.
  for voice, beat in [2, 5] {
    dancer = tab.bounding_box(css(".answer.voice-{voice}"))
    tile = tab.bounding_box(css(".tile[data-beat='{beat}']"))
    expect (dancer.x + dancer.width / 2.0 - tile.x - tile.width / 2.0).abs() < 10.0
  }
}
