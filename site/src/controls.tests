import test_tabs { BrowserTab, css, open_tab, wait }
import ./playing { bar, knock }

with test_tabs

// Scrolls down until the whole row of controls shows, as someone with a small screen would.
fn scroll_to_controls(tab: BrowserTab, window_height: Int) {
  row = tab.bounding_box(css(".controls"))
  tab.scroll_by(css(".stage"), 0.0, row.y + row.height + 20.0 - F64(window_height))
  wait(300ms)
}

test "on a phone, two presses of Take back in the same place take back two knocks" {
  tab = open_tab("/")
  tab.resize(375, 550)
  knock(tab, [1, 3])
  scroll_to_controls(tab, 550)
  tab.hover("Take back")
  for _ in 0..2 {
    tab.pointer_down()
    tab.pointer_up()
  }

  expect bar(tab) == "......"
}
