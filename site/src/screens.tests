// What's asked of several kinds of screen. The rest is in upright.tests and sideways.tests.
import test_tabs { BrowserTab, css, open_tab, wait }
import ./measuring {
  expect_inside, expect_room_to_nudge, is_between_sides, middle_of_beat, press, scrolls_sideways,
  stage_box, window_of,
}
import ./playing { bar, go_to, knock, make_up, open_phone, open_window, said, wait_to_settle }

with test_tabs

test "on a phone, both buttons share the screen with the bar and the message" {
  (width, height) = each((390, 844), (640, 360), (375, 667), (360, 640))
  tab = open_window(width, height)
  go_to(tab, 10)
  knock(tab, [11])
  expect_room_to_nudge(tab, window_of(width, height))
  tab.tap("Earlier")
  expect bar(tab) == ".A.......A.....A....A.....A....A...."
  expect_room_to_nudge(tab, window_of(width, height))
}

test "on a phone, every beat is at least 32 pixels each way, and nothing scrolls sideways" {
  (width, height) = each((390, 844), (320, 568), (844, 390), (640, 360))
  tab = open_tab("/")
  tab.resize(width, height)
  make_up(tab, 36, [1, 7, 12, 18, 23, 31])
  beats = tab.bounding_boxes(css(".beats button"))
  expect beats.size == 36 and beats.all(box => box.width >= 32.0 and box.height >= 32.0)
  expect not scrolls_sideways(tab)
  expect not tab.bounding_box(css(".studio")).overlaps(tab.bounding_box(css("h1")))
}

fn expect_party_to_fill_picture(tab: BrowserTab) {
  stage = stage_box(tab)
  for part in [".party [fill='url(#dusk)']", ".parapet", ".deck"] {
    expect is_between_sides(stage, tab.bounding_box(css(part)), slack: 0.1)
  }

  expect_inside(tab, ".party .petal, .bead", stage)
}

test "on a short phone, the party's sky and roof reach both edges, and the whole rose shows" {
  set_time_limit(120s)
  tab = open_phone(375, 667)
  knock(tab, [1, 4])
  expect said(tab).starts_with("Dead end")
  tab.tap("Earlier")
  expect bar(tab) == "AABB.."
  knock(tab, [5])
  wait(3.5s)
  expect tab.texts(css(".bead")).join("") == "AABBCC"
  expect said(tab) == "Every beat, once. The whole building is dancing!"
  expect_party_to_fill_picture(tab)
}

test "the party fills the picture on a screen of any shape" {
  set_time_limit(120s)
  tab = open_phone(390, 844)
  tab.press("p")
  knock(tab, [1, 3, 5])
  for width in [320, 375, 540, 640, 844, 998, 1400] {
    for height in [320, 368, 440, 540, 667, 900] {
      tab.resize(width, height)
      expect_party_to_fill_picture(tab)
    }
  }
}

test "after a phone is turned, a finger still finds its beat, and the broom's buttons follow" {
  tab = open_phone(390, 844)
  go_to(tab, 2)
  knock(tab, [1])
  tab.resize(844, 390)
  wait_to_settle()
  press(tab, :finger, middle_of_beat(tab, 2))
  expect bar(tab) == "ABAB........" and not tab.is_visible("Knock here")
  expect tab.attribute(css(".stage > svg"), "viewBox") == "0 96 960 288"
  tab.resize(390, 844)
  wait_to_settle()
  press(tab, :finger, middle_of_beat(tab, 5))
  expect bar(tab) == "ABABC.C....." and tab.is_visible("Knock here")
  expect tab.attribute(css(".stage > svg"), "viewBox") == "0 0 480 480"
}

test "a desktop keeps the floors beside the stage, in a low window too, and so does a tablet" {
  tab = match each(0..3) {
    0 => open_window(1280, 800)
    1 => open_window(1280, 480)
    else => open_phone(1280, 800)
  }

  floors = tab.bounding_box(css("nav"))
  expect floors.x + floors.width < stage_box(tab).x
}
