import test_tabs { BrowserTab, css, open_tab }
import ./measuring { stage_box }
import ./playing { bar, beats_with, go_to, knock, wait_for_scroll }

with test_tabs

// Scrolls down until the whole row of controls shows, as someone with a small screen would.
fn scroll_to_controls(tab: BrowserTab, window_height: Int) {
  row = tab.bounding_box(css(".controls"))
  tab.scroll_by(css(".stage"), 0.0, row.y + row.height + 20.0 - F64(window_height))
  wait_for_scroll()
}

test "on a phone, two presses of Take back in the same place take back two knocks" {
  tab = open_tab("/")
  tab.resize(375, 550)
  knock(tab, [1, 3])
  scroll_to_controls(tab, 550)
  tab.hover("Take back")
  for _ in 0..2 {
    tab.pointer_down()
    tab.pointer_up()
  }

  expect bar(tab) == "......"
}

test "no control moves the page when it's pressed, and each leaves the keys with the stage" {
  set_time_limit(120s)
  (width, height) = each((375, 550), (740, 360), (1280, 560))
  tab = open_tab("/")
  tab.resize(width, height)
  tab.set_frame_rate(4)
  go_to(tab, 10)

  for label in tab.texts(css(".controls button")) {
    // With one knock on the bar, every control is enabled.
    tab.press("r")
    tab.press("enter")
    scroll_to_controls(tab, height)
    before = stage_box(tab)
    tab.tap(css(".controls button", text: label))
    wait_for_scroll()
    expect stage_box(tab) == before
    expect tab.is_focused(css(".stage"))
  }
}

test "Take back is highlighted just at a dead end" {
  tab = open_tab("/")
  knock(tab, [1])
  expect tab.count(css(".urged")) == 0
  expect tab.attribute("Take back", "class") == tab.attribute("Start over", "class")
  knock(tab, [4])
  expect tab.texts(css(".urged")) == ["Take back"]
  tab.click("Earlier")
  expect bar(tab) == "AABB.." and tab.count(css(".urged")) == 0
}

test "holding P down stops the light, and doesn't start it again" {
  tab = open_tab("/")
  tab.key_down("p")
  tab.key_repeat("p")
  expect tab.texts(css("[aria-pressed=true]")) == ["Still"]
}

test "holding any command's key down does just what pressing it once does" {
  key = each(commands).keys
  tab = open_tab("/")
  tab.click("Still")
  knock(tab, if each(true, false) { [1, 3, 5] } else { [1, 3] })
  tab.key_down(key)
  after_press = tab.screen()
  for _ in 0..3 {
    tab.key_repeat(key)
    expect tab.screen() == after_press
  }
}

test "the broom steps around the ends of the bar, and its buttons show only on an upright phone" {
  tab = open_tab("/")
  tab.resize(390, 844)
  tab.tap("Step left")
  expect beats_with(tab, ".preview # .free") == [1, 6]
  tab.tap("Step right")
  expect beats_with(tab, ".preview # .free") == [1, 2]
  knock(tab, [1, 4])
  expect tab.is_disabled("Knock here")
  (width, height) = each((640, 360), (844, 390), (1280, 800))
  tab.resize(width, height)
  expect not tab.is_visible("Step left")
}
