import test_tabs { css, open_tab }
import ./playing { aim, bar, beats_with, go_to, knock, said }

with test_tabs

test "each knock is answered, around the end of the bar too, until every beat is filled" {
  tab = open_tab("/")
  expect bar(tab) == "......"
    and said(tab) == "Knock on any beat, and Little Pip answers. Fill every beat exactly once."
  knock(tab, [6])
  expect bar(tab) == "A....A" and said(tab) == "2 of 6 beats filled. 2 knocks to go."
  knock(tab, [4])
  expect bar(tab) == "A..BBA" and said(tab) == "4 of 6 beats filled. 1 knock to go."
  knock(tab, [2])
  expect said(tab) == "Every beat, once. The whole building is dancing! That earns a star."
}

test "the preview shows where the answer would land, and where it would clash" {
  tab = open_tab("/")
  expect beats_with(tab, ".preview # .free") == [1, 2]
  tab.press("left")
  expect beats_with(tab, ".preview # .free") == [1, 6]
  expect tab.attribute(css(".stage"), "aria-valuetext") == "Beat 6, would fill beats 1 and 6"
  knock(tab, [3])
  expect tab.count(css(".preview")) == 0
  aim(tab, 2)
  expect beats_with(tab, ".preview # .free") == [2]
  expect beats_with(tab, ".preview # .clash") == [3]
  expect tab.attribute(css(".stage"), "aria-valuetext") == "Beat 2, would clash on beat 3"
}

test "a knock that would clash is refused, and says where" {
  tab = open_tab("/")
  knock(tab, [1, 6])
  expect bar(tab) == "AA...."
  expect said(tab) == "Two dancers would land together on beat 1. Try another beat."
  knock(tab, [1])
  expect bar(tab) == "AA...." and said(tab) == "You've already knocked on beat 1."
}

test "a dead end marks the beats that can't be reached, and taking back gets out of it" {
  tab = open_tab("/")
  knock(tab, [1, 4])
  expect bar(tab) == "AA?BB?"
  expect said(tab) == "Dead end: no answer can reach beats 3 and 6 now. Take back the last knock."
  expect tab.is_disabled("Hint")
  tab.click("Take back")
  expect bar(tab) == "AA...." and said(tab) == "2 of 6 beats filled. 2 knocks to go."
  expect tab.is_focused(css(".stage"))
}

test "a dead end is called while answers still fit, and no more are taken" {
  tab = open_tab("/")
  go_to(tab, 2)
  knock(tab, [1, 7])
  expect bar(tab) == "A.A.?.B.B.?."
  knock(tab, [2])
  expect bar(tab) == "A.A.?.B.B.?."
}

test "many stranded beats are counted, and not listed" {
  tab = open_tab("/")
  go_to(tab, 6)
  knock(tab, [1, 4])
  expect beats_with(tab, ".stranded#") == [9, 19, 21, 23]
  expect said(tab)
    == "Dead end: no answer can reach the 4 marked beats now. Take back the last knock."
}

test "starting over empties the bar" {
  tab = open_tab("/")
  knock(tab, [1, 3])
  tab.click("Start over")
  expect bar(tab) == "......"
  expect tab.is_disabled("Take back") and tab.is_disabled("Start over")
}

test "a hint moves the broom to a beat that works, and leaves the knock to the player" {
  tab = open_tab("/")
  knock(tab, [1, 3])
  tab.click("Hint")
  expect bar(tab) == "AABB.." and said(tab) == "Little Pip whispers: try beat 5."
  expect beats_with(tab, ".preview # .free") == [5, 6]
}

test "a hint or a clash is no longer shown once the bar has changed" {
  tab = open_tab("/")
  knock(tab, [1, 3])
  if each(true, false) { knock(tab, [2]) } else { tab.click("Hint") }
  expect said(tab) != "4 of 6 beats filled. 1 knock to go."
  if each(true, false) {
    tab.click("Take back")
    expect said(tab) == "2 of 6 beats filled. 2 knocks to go."
  } else {
    tab.click("Start over")
    expect said(tab) == "Knock on any beat, and Little Pip answers. Fill every beat exactly once."
  }

  expect tab.count(css(".commentary.clash")) == 0
}

test "the keys still work after a click on the background" {
  tab = open_tab("/")
  tab.click(css("h1"))
  expect not tab.is_focused(css(".stage"))
  tab.press("right")
  tab.press("enter")
  expect bar(tab) == ".AA..."
}

test "the instructions keep their keys from the game, and hand the focus back" {
  tab = open_tab("/")
  knock(tab, [1])
  tab.click("How to play")
  expect tab.is_visible("Take back the last knock")
  tab.press("z")
  expect bar(tab) == "AA...."
  tab.press("escape")
  expect not tab.is_visible("Take back the last knock") and tab.is_focused(css(".stage"))
}

test "pressing things at random never breaks the page" {
  set_time_limit(120s)
  tab = open_tab("/")
  tab.set_frame_rate(4)
  tab.run_random_steps(80)
}

test "a screen reader isn't told of a clash after a good knock, or of a knock that can't be made" {
  tab = open_tab("/")
  knock(tab, [1])
  expect tab.attribute(css(".stage"), "aria-valuetext") == "Beat 1, already knocked"
  go_to(tab, 2)
  knock(tab, [1, 7])
  aim(tab, 2)
  expect tab.attribute(css(".stage"), "aria-valuetext") == "Beat 2, dead end"
}

test "a screen reader is told what a knock would do exactly when the preview shows it" {
  tab = open_tab("/")
  go_to(tab, 2)

  // The bar is empty, open, at a dead end, or full.
  rounds: List<List<Int>> = [[], [1, 2], [1, 7], [1, 2, 5, 6, 9, 10]]
  knock(tab, each(rounds))
  for _ in 0..12 {
    tab.press("right")
    label = tab.attribute(css(".stage"), "aria-valuetext") else panic("the broom has no label")
    (free, clashing) = (tab.count(css(".preview .free")), tab.count(css(".preview .clash")))
    expect label.contains("would clash") == (clashing > 0)
    expect label.contains("would fill") == (clashing == 0 and free > 0)
  }
}
