// What fits across a narrow phone that's held upright.
import test_tabs { BoundingBox, BrowserTab, css }
import ./measuring { is_between_sides, is_inside, scrolls_sideways, window_of }
import ./playing { follow_hints, go_to, knock, make_up, open_phone }

with test_tabs

fn expect_to_fit(tab: BrowserTab, window: BoundingBox) {
  expect not scrolls_sideways(tab)
  for box in tab.bounding_boxes(css("button, input, .stage, .socket")) {
    expect is_between_sides(box, window)
  }

  expect not tab.overflows_horizontally(css("button, .commentary"))
}

test "at 320 by 568, the whole bar, the message, Earlier and Later are on the first screen" {
  tab = open_phone(320, 568)
  go_to(tab, 10)
  knock(tab, [11])
  expect_to_fit(tab, window_of(320, 568))
  boxes = tab.bounding_boxes(css(".socket, .commentary, .nudge"))
  expect boxes.size == 39 and boxes.all(box => is_inside(box, window_of(320, 568)))
}

// A test can't set the browser's font size. Text of 20 pixels on a screen of 320, 360 or 390 is as
// cramped as text of 16 on one of 256, 288 or 312.
fn expect_to_fit_every_phone(tab: BrowserTab) {
  for width in [256, 288, 312, 320, 344, 353, 360, 390] {
    tab.resize(width, 700)
    expect_to_fit(tab, window_of(width, 700))
  }
}

test "every button fits with its words whole, in a round and at its party, with large text too" {
  set_time_limit(120s)
  tab = open_phone(390, 700, "/?bar=36&taps=1,2,3,4,5,36")
  tab.press("p")
  match each(0..3) {
    0 => go_to(tab, 10)
    1 => tab.click("Attic")
    else => {}
  }

  knock(tab, [1])
  expect_to_fit_every_phone(tab)
  follow_hints(tab)
  expect_to_fit_every_phone(tab)
}

test "so does every button in the studio and its dialogs, beside a guest's rose and mark" {
  set_time_limit(120s)
  tab = open_phone(390, 700, "/?bar=4&taps=1,2")
  tab.press("p")
  knock(tab, [1, 3])
  tab.press("z")
  make_up(tab, 36, [1, 7, 12, 18, 23, 31])
  expect tab.count(css(".entry .keepsake, .entry .bookmark, .verdict button")) == 3
  expect_to_fit_every_phone(tab)
  tab.click(each(css(".remove"), css("header button")))
  expect_to_fit_every_phone(tab)
}
