// What's in view on a phone that's held sideways.
import test_tabs { BoundingBox, BrowserTab, css, open_tab, wait }
import ./playing { go_to, knock, said }

with test_tabs

fn open_at(width: Int, height: Int) -> (BrowserTab, BoundingBox) {
  tab = open_tab("/")
  tab.resize(width, height)
  tab.set_frame_rate(4)
  (tab, BoundingBox { x: 0.0, y: 0.0, width: F64(width), height: F64(height) })
}

fn is_inside(inner: BoundingBox, outer: BoundingBox) -> Bool {
  outer.x <= inner.x
    and outer.y <= inner.y
    and inner.x + inner.width <= outer.x + outer.width
    and inner.y + inner.height <= outer.y + outer.height
}

// The stage cuts off what's drawn outside it, so that has to be inside it as well as the window.
fn expect_in_view(tab: BrowserTab, window: BoundingBox, drawn: Str) {
  stage = tab.bounding_box(css(".stage"))
  for box in tab.bounding_boxes(css(drawn)) {
    expect is_inside(box, stage) and is_inside(box, window)
  }

  for box in tab.bounding_boxes(css(".commentary p, .commentary button, .controls > button")) {
    expect is_inside(box, window) and not box.overlaps(stage)
  }
}

test "a dead end's message and the buttons are on the screen with the bar" {
  (width, height) = each((844, 390), (740, 360))
  (tab, window) = open_at(width, height)
  go_to(tab, 6)
  knock(tab, [1, 4])
  wait(500ms)
  expect said(tab).starts_with("Dead end")
  expect tab.count(css(".socket")) == 24 and tab.count(css(".controls > button")) == 4
  expect_in_view(tab, window, ".socket")
}
