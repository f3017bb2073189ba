// Nudging the latest knock by a beat.
import test_tabs { BrowserTab, css, open_tab }
import ./playing {
  aim, bar, beats_with, broom, damage_save, go_to, heading, knock, label_of, play_figure, said,
  saved, visit_guest,
}

with test_tabs

fn offered(tab: BrowserTab) -> List<Text> { tab.texts(css("button.nudge:enabled")) }

test "a nudge is offered between the first knock and the full bar, and doesn't cost the star" {
  tab = open_tab("/")
  expect offered(tab).is_empty()
  for key in ["e", "l"] {
    tab.press(key)
    expect bar(tab) == "......" and broom(tab) == "1" and said(tab).starts_with("Knock on any beat")
  }

  expect tab.stored_keys(:local).is_empty()
  knock(tab, [1])
  expect offered(tab) == ["Earlier", "Later"]
  tab.click("Later")
  expect bar(tab) == ".AA..." and broom(tab) == "2"
  knock(tab, [4, 6])
  expect bar(tab) == "CAABBC" and offered(tab).is_empty()
  expect said(tab) == "Every beat, once. The whole building is dancing! That earns a star."
  expect label_of(tab, 1) == "Floor 1, Little Pip, starred"
}

test "a nudge wraps around the bar at any pace, and a key that's held down nudges once" {
  tab = open_tab("/")
  tab.click(each("Still", "Slow", "Lively"))
  go_to(tab, 3)
  knock(tab, [1])
  tab.press("e")
  expect bar(tab) == "...AA......A" and broom(tab) == "12"
  for _ in 0..2 { tab.press("l") }
  expect bar(tab) == ".A...AA....."
  tab.key_down("l")
  for _ in 0..3 { tab.key_repeat("l") }
  expect bar(tab) == "..A...AA...."
}

test "a nudge starts from the knock and not the broom, and the answer keeps its color" {
  tab = open_tab("/")
  go_to(tab, 2)
  knock(tab, [1, 5])
  aim(tab, 10)
  tab.press("l")
  expect bar(tab) == "A.A..B.B...." and broom(tab) == "6"
  expect beats_with(tab, ".tile# .voice-1") == [6, 8]
    and beats_with(tab, ".puff.voice-1#") == [6, 8]
}

test "a nudge is refused if another answer is in the way" {
  tab = open_tab("/")
  go_to(tab, 2)
  knock(tab, [1, 2])
  for button in ["Later", "Earlier"] {
    tab.click(button)
    expect bar(tab) == "ABAB........" and broom(tab) == "2"
    expect said(tab) == "No room to nudge it there."
  }

  tab.reload()
  expect bar(tab) == "ABAB........" and said(tab) == "4 of 12 beats filled. 4 knocks to go."
}

test "a refused nudge leaves the broom alone, and doesn't replace another tab's round" {
  (idle, busy) = (open_tab("/"), open_tab("/"))
  knock(idle, [1, 3])
  aim(idle, 6)
  knock(busy, [2])
  save = saved(busy)
  idle.press("e")
  expect bar(idle) == "AABB.." and broom(idle) == "6" and said(idle) == "No room to nudge it there."
  expect saved(idle) == save
}

test "a nudge can make a dead end, and nudging out of one doesn't win the star back" {
  tab = open_tab("/")
  if each(true, false) {
    knock(tab, [1, 3])
    tab.press("l")
  } else {
    knock(tab, [1, 4])
  }

  expect bar(tab) == "AA?BB?" and said(tab).starts_with("Dead end")
  tab.press("e")
  expect bar(tab) == "AABB.." and said(tab) == "4 of 6 beats filled. 1 knock to go."
  if each(true, false) { tab.reload() }
  knock(tab, [5])
  expect label_of(tab, 1) == "Floor 1, Little Pip, finished"
}

test "a nudge that's refused at a dead end says so, and the dead end is still called" {
  tab = open_tab("/?bar=18&taps=1,5,9")
  knock(tab, [1, 2, 4])
  (before, dead_end) = (bar(tab), said(tab))
  expect dead_end.starts_with("Dead end")
  tab.press("l")
  expect bar(tab) == before and said(tab) == "No room to nudge it there. {dead_end}"
}

test "a nudge in the attic clears a hint, and is kept" {
  tab = open_tab("/")
  tab.click("Attic")
  knock(tab, [1])
  tab.click("Hint")
  tab.press("l")
  expect said(tab) == "4 of 32 beats filled. 7 knocks to go."
  tab.reload()
  expect heading(tab) == "Young Odile Lodger 1" and bar(tab) == ".A...A........A...A............."
}

test "Take back removes a guest's nudged knock, and the keys do nothing in the studio" {
  tab = open_tab("/")
  play_figure(tab, 8, [1, 5])
  knock(tab, [1, 2])
  tab.click("Later")
  expect bar(tab) == "A.B.A.B."
  tab.click("Take back")
  expect bar(tab) == "A...A..."
  tab.click("Earlier")
  expect bar(tab) == "...A...A"
  tab.click("Studio")
  tab.press("l")
  visit_guest(tab, "Yara Toe")
  expect bar(tab) == "...A...A" and broom(tab) == "8"
}

test "a nudge is a move, so a reload opens its flat" {
  tab = open_tab("/")
  go_to(tab, 4)
  knock(tab, [13])
  go_to(tab, 1)
  knock(tab, [1])
  go_to(tab, 4)
  tab.click("Later")
  tab.reload()
  expect heading(tab) == "Dolores Floor 4" and bar(tab) == "AA..A........A.." and broom(tab) == "14"
  go_to(tab, 1)
  expect bar(tab) == "AA...."
}

test "a nudge isn't a new knock, so the lines about a damaged save and a bad link stay" {
  tab = open_tab("/")
  knock(tab, [1])
  damage_save(tab, save => save.replace("finishes", "oops"))
  tab.visit("/?bar=12")
  tab.press("l")
  expect bar(tab) == ".AA..."
  expect tab.texts(css(".notices p"))
    == ["Some saved progress couldn't be read.", "That link's figure can't be played."]
}

test "How to play lists both keys, and names the buttons on a phone too" {
  tab = open_tab("/")
  tab.click("How to play")
  for way in ["earlier", "later"] { expect tab.is_visible("Nudge the last knock {way}") }

  tab.resize(390, 844)
  expect tab.screen().contains("Earlier and Later, or the keys E and L")
}
