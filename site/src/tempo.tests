import test_tabs { css, open_blank_tab, open_tab, wait }
import ./playing { aim, bar, beats_with, knock }

with test_tabs

// On the first floor a beat lasts 550 ms, and a lap 3.3 seconds.

test "Space and the button knock on the beat that's lit" {
  tab = open_tab("/")
  wait(1375ms)
  expect beats_with(tab, ".light#") == [3]
  tab.press("space")
  expect bar(tab) == "..AA.."
  wait(1100ms)
  tab.click("Knock now")
  expect bar(tab) == "..AABB"
}

test "an answer shakes plaster loose on its own beats, lap after lap" {
  tab = open_tab("/")
  knock(tab, [3])
  expect beats_with(tab, ".puff.voice-0#") == [3, 4]
  for _ in 0..4 {
    wait(1100ms)
    expect beats_with(tab, ".puff# .burst").is_empty()
    wait(500ms)
    expect beats_with(tab, ".puff# .burst") == [3]
    wait(600ms)
    expect beats_with(tab, ".puff# .burst") == [3, 4]
    wait(1100ms)
  }
}

test "at the slow pace a beat lasts a second" {
  tab = open_tab("/")
  tab.click("Slow")
  wait(3500ms)
  expect beats_with(tab, ".light#") == [4]
}

test "while everything is still, Space knocks where the broom is" {
  tab = open_tab("/")
  tab.click("Still")
  aim(tab, 5)
  wait(1s)
  tab.press("space")
  expect bar(tab) == "....AA" and tab.count(css(".light")) == 0
}

test "someone who asks for less motion starts with everything still" {
  tab = open_blank_tab()
  tab.set_reduced_motion(true)
  tab.visit("/")
  expect tab.texts(css("[aria-pressed=true]")) == ["Still"]
}

test "the keys take back, hint, start over and pause" {
  tab = open_tab("/")
  knock(tab, [1, 3])
  tab.press("z")
  expect bar(tab) == "AA...."
  tab.press("h")
  tab.press("enter")
  expect bar(tab) == "AABB.."
  tab.press("r")
  expect bar(tab) == "......"
  tab.press("p")
  expect tab.texts(css("[aria-pressed=true]")) == ["Still"]
}

test "holding Space down knocks only once" {
  tab = open_tab("/")
  tab.key_down("space")
  wait(1375ms)
  tab.key_repeat("space")
  expect bar(tab) == "AA...."
}
