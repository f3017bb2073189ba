// What fits on a phone that's held upright.
import test_tabs { BoundingBox, BrowserTab, css, open_tab }
import ./measuring {
  expect_inside, expect_room_to_nudge, in_line_with, is_between_sides, is_inside, press,
  scrolls_sideways, stage_box, window_of,
}
import ./playing {
  bar, beats_with, follow_hints, go_to, knock, make_up, open_phone, said, wait_for_animations,
  wait_to_settle,
}

with test_tabs

fn expect_to_fit(tab: BrowserTab, window: BoundingBox) {
  expect not scrolls_sideways(tab)
  for box in tab.bounding_boxes(css("button, input, .stage, .socket")) {
    expect is_between_sides(box, window)
  }

  expect not tab.overflows_horizontally(css("button, .commentary"))
}

test "at 320 by 568, the whole bar, the message, Earlier and Later are on the first screen" {
  tab = open_phone(320, 568)
  go_to(tab, 10)
  knock(tab, [11])
  expect_to_fit(tab, window_of(320, 568))
  boxes = tab.bounding_boxes(css(".socket, .commentary, .nudge"))
  expect boxes.size == 39 and boxes.all(box => is_inside(box, window_of(320, 568)))
}

// A test can't set the browser's font size. Text of 20 pixels on a screen of 320, 360 or 390 is as
// cramped as text of 16 on one of 256, 288 or 312.
fn expect_to_fit_every_phone(tab: BrowserTab) {
  for width in [256, 288, 312, 320, 344, 353, 360, 390] {
    tab.resize(width, 700)
    expect_to_fit(tab, window_of(width, 700))
  }
}

test "every button fits with its words whole, in a round and at its party, with large text too" {
  set_time_limit(120s)
  tab = open_phone(390, 700, "/?bar=36&taps=1,2,3,4,5,36")
  tab.press("p")
  match each(0..3) {
    0 => go_to(tab, 10)
    1 => tab.click("Attic")
    else => {}
  }

  knock(tab, [1])
  expect_to_fit_every_phone(tab)
  follow_hints(tab)
  expect_to_fit_every_phone(tab)
}

test "so does every button in the studio and its dialogs, beside a guest's rose and mark" {
  set_time_limit(120s)
  tab = open_phone(390, 700, "/?bar=4&taps=1,2")
  tab.press("p")
  knock(tab, [1, 3])
  tab.press("z")
  make_up(tab, 36, [1, 7, 12, 18, 23, 31])
  expect tab.count(css(".entry .keepsake, .entry .bookmark, .verdict button")) == 3
  expect_to_fit_every_phone(tab)
  tab.click(each(css(".remove"), css("header button")))
  expect_to_fit_every_phone(tab)
}

test "the longest bar fits a phone, and a finger still finds its beat" {
  tab = open_tab("/")
  tab.resize(360, 740)
  go_to(tab, 10)
  expect not scrolls_sideways(tab)
  wait_to_settle()
  press(tab, :finger, in_line_with(tab, 30, 250.0))
  expect beats_with(tab, ".puff#") == [5, 11, 16, 22, 30, 36]
}

test "a short upright phone has room for a guest's heading and a long message, and for the rose" {
  set_time_limit(120s)
  (width, height) = each((320, 568), (375, 550), (390, 664))
  link = "/?bar=18&taps=1,5,9"
  tab = if each(true, false) { open_phone(width, height, link) } else { open_tab(link) }
  tab.resize(width, height)
  tab.press("p")
  knock(tab, [1, 2, 4])
  tab.press("l")
  expect said(tab).starts_with("No room to nudge it there. Dead end")
  expect tab.bounding_box(css("h1")).y >= 0.0
  expect_room_to_nudge(tab, window_of(width, height))

  tab.press("z")
  follow_hints(tab)
  expect tab.bounding_boxes(css(".bead")).size == 18
  expect_inside(tab, ".bead", stage_box(tab))
}

test "on an upright phone, buttons step the broom and knock where it is, at any pace" {
  set_time_limit(120s)
  tab = open_tab("/")
  tab.resize(390, 844)
  tab.set_frame_rate(4)
  tab.click(each("Still", "Slow", "Lively"))
  go_to(tab, 10)
  for _ in 0..9 { tab.tap("Step right") }
  tab.tap("Knock here")
  wait_for_animations()
  expect bar(tab) == ".A.......A.....A....A.....A....A...."
  expect tab.texts(css(".storey[data-floor='10'] .bookmark")) == ["half-played"]
  expect_inside(tab, ".socket, .commentary, .controls > button, .broom button", window_of(390, 844))
  expect not scrolls_sideways(tab)
}
