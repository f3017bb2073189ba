import test_tabs { css, open_tab, wait }
import ./playing { bar, beats_with, follow_hints, go_to, heading, knock, said }

with test_tabs

test "a full bar becomes a rose with the same beats, and everyone dances" {
  tab = open_tab("/")
  go_to(tab, 3)
  knock(tab, [8, 2, 11])
  expect tab.count(css(".party")) == 0
  knock(tab, [5])
  wait(3s)
  expect tab.texts(css(".bead")).join("") == "ABCCDBBADDCA"
  expect beats_with(tab, ".party .petal.voice-0#") == [1, 8, 12]
  expect beats_with(tab, ".party .petal.voice-3#") == [5, 9, 10]
  expect tab.count(css(".party .loop")) == 4 and tab.count(css(".reveler")) == 11
}

test "the floor keeps the rose that was made there" {
  tab = open_tab("/")
  knock(tab, [6, 2, 4])
  tab.reload()
  expect beats_with(tab, ".keepsake .petal.voice-0#") == [1, 6]
  expect beats_with(tab, ".keepsake .petal.voice-2#") == [4, 5]
}

test "more knocks don't end the party, but taking one back does" {
  tab = open_tab("/")
  knock(tab, [1, 3, 5, 2])
  tab.press("space")
  wait(2s)
  expect tab.count(css(".tile")) == 0
  expect tab.count(css(".party")) == 1 and heading(tab) == "Little Pip Floor 1"
  tab.click("Take back")
  expect tab.count(css(".party")) == 0 and bar(tab) == "AABB.."
}

test "the way on opens only once the bar is full" {
  tab = open_tab("/")
  tab.press("n")
  expect heading(tab) == "Little Pip Floor 1" and not tab.is_visible("On to floor 2")
  knock(tab, [1, 3, 5])
  tab.click("On to floor 2")
  expect heading(tab) == "Mrs. Okafor Floor 2" and bar(tab) == "............"
  expect tab.count(css(".party")) == 0 and tab.is_focused(css(".stage"))
}

test "the whole building can be played, and leads to the attic" {
  set_time_limit(120s)
  tab = open_tab("/")
  tab.click("Still")
  for _ in 1..10 {
    follow_hints(tab)
    expect said(tab) == "Every beat, once. The whole building is dancing!"
    tab.press("n")
  }

  follow_hints(tab)
  expect said(tab) == "Every beat, once. The whole building is dancing! Every window is lit."
  tab.click("Meet a lodger")
  follow_hints(tab)
  expect tab.count(css(".reveler")) == 12
  tab.click("Meet a lodger")
  expect heading(tab).ends_with("Lodger 2")
}

test "each answer's loop starts at its own knock, and its revelers leap for its own taps" {
  tab = open_tab("/")
  knock(tab, [6, 2, 4])

  // Beat 2 is at the ring's far left, and beat 4 at its upper right.
  expect (tab.attribute(css(".party .loop.voice-1"), "d") else "").starts_with("M-100 0Q")
  expect (tab.attribute(css(".party .loop.voice-2"), "d") else "").starts_with("M50 -86.6Q")

  // The light is about to reach the middle of beat 4, which belongs to the third answer.
  wait(1760ms)
  in_the_air = ".reveler.voice-# > g:not([transform='translate(0 0)'])"
  expect tab.count(css(in_the_air.replace("#", "2"))) == 3
  expect tab.count(css(in_the_air.replace("#", "0"))) == 0
}
