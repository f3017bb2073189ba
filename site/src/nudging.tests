// Nudging the latest knock by a beat.
import test_tabs { BrowserTab, css, open_tab }
import ./playing { aim, bar, beats_with, go_to, heading, knock, label_of, said }

with test_tabs

fn broom(tab: BrowserTab) -> Text { tab.texts(css(".aim")).join("") }

test "a nudge wraps around the bar at any pace, and a key that's held down nudges once" {
  tab = open_tab("/")
  tab.click(each("Still", "Slow", "Lively"))
  go_to(tab, 3)
  knock(tab, [1])
  tab.press("e")
  expect bar(tab) == "...AA......A" and broom(tab) == "12"
  for _ in 0..2 { tab.press("l") }
  expect bar(tab) == ".A...AA....."
  tab.key_down("l")
  for _ in 0..3 { tab.key_repeat("l") }
  expect bar(tab) == "..A...AA...."
}

test "a nudge starts from the knock and not the broom, and the answer keeps its color" {
  tab = open_tab("/")
  go_to(tab, 2)
  knock(tab, [1, 5])
  aim(tab, 10)
  tab.press("l")
  expect bar(tab) == "A.A..B.B...." and broom(tab) == "6"
  expect beats_with(tab, ".tile# .voice-1") == [6, 8]
    and beats_with(tab, ".puff.voice-1#") == [6, 8]
}

test "a refused nudge leaves the broom alone, and doesn't replace another tab's round" {
  (idle, busy) = (open_tab("/"), open_tab("/"))
  knock(idle, [1, 3])
  aim(idle, 6)
  knock(busy, [2])
  save = busy.stored(:local, "progress")
  idle.press("e")
  expect bar(idle) == "AABB.." and broom(idle) == "6" and said(idle) == "No room to nudge it there."
  expect idle.stored(:local, "progress") == save
}

test "a nudge can make a dead end, and nudging out of one doesn't win the star back" {
  tab = open_tab("/")
  if each(true, false) {
    knock(tab, [1, 3])
    tab.press("l")
  } else {
    knock(tab, [1, 4])
  }

  expect bar(tab) == "AA?BB?" and said(tab).starts_with("Dead end")
  tab.press("e")
  expect bar(tab) == "AABB.." and said(tab) == "4 of 6 beats filled. 1 knock to go."
  if each(true, false) { tab.reload() }
  knock(tab, [5])
  expect label_of(tab, 1) == "Floor 1, Little Pip, finished"
}

test "a nudge that's refused at a dead end says so, and the dead end is still called" {
  tab = open_tab("/?bar=18&taps=1,5,9")
  knock(tab, [1, 2, 4])
  (before, dead_end) = (bar(tab), said(tab))
  expect dead_end.starts_with("Dead end")
  tab.press("l")
  expect bar(tab) == before and said(tab) == "No room to nudge it there. {dead_end}"
}

test "a nudge in the attic clears a hint, and is kept" {
  tab = open_tab("/")
  tab.click("Attic")
  knock(tab, [1])
  tab.click("Hint")
  tab.press("l")
  expect said(tab) == "4 of 32 beats filled. 7 knocks to go."
  tab.reload()
  expect heading(tab) == "Young Odile Lodger 1" and bar(tab) == ".A...A........A...A............."
}
