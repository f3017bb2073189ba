// What fits across a narrow phone that's held upright.
import test_tabs { BrowserTab, css }
import ./playing { go_to, knock, open_phone }

with test_tabs

fn expect_to_fit(tab: BrowserTab, width: Int) {
  expect not tab.overflows_horizontally(css("html"))
  for box in tab.bounding_boxes(css("button, input, .stage, .socket")) {
    expect 0.0 <= box.x and box.x + box.width <= F64(width)
  }

  expect not tab.overflows_horizontally(css("button, .commentary"))
}

test "at 320 by 568, the whole bar, the message, Earlier and Later are on the first screen" {
  tab = open_phone(320, 568)
  go_to(tab, 10)
  knock(tab, [11])
  expect_to_fit(tab, 320)
  boxes = tab.bounding_boxes(css(".socket, .commentary, .nudge"))
  expect boxes.size == 39 and boxes.all(box => 0.0 <= box.y and box.y + box.height <= 568.0)
}
