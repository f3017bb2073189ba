// The keys that move along the bar and knock.
import test_tabs { open_tab }
import ./playing { bar, broom, saved }

with test_tabs

test "with Ctrl, Meta or Alt held, the arrows, Enter and Space leave the broom and the bar alone" {
  held = each("ctrl", "meta", "alt")
  tab = open_tab("/")
  tab.press("left")
  for key in ["right", "enter", "space"] {
    tab.press("{held}+{key}")
    expect broom(tab) == "6" and bar(tab) == "......" and saved(tab) is none
  }

  tab.press("enter")
  expect bar(tab) == "A....A"
}

test "in the studio, an arrow moves the focus around the bar, unless such a key is held" {
  held = each("ctrl", "meta", "alt")
  tab = open_tab("/")
  tab.click("Studio")
  tab.press_in("Beat 1", "{held}+right")
  expect tab.is_focused("Beat 1")
  tab.press("left")
  expect tab.is_focused("Beat 12")
}
