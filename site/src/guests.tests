import test_tabs { css, open_tab }
import ./drafts { drafted }
import ./playing { bar, follow_hints, go_to, heading, knock, make_up, play_figure, said }

// Beats are counted from 1 here, as they are on the screen.
pub fn guest_with(beats: Size, taps: [Size]) -> Guest {
  Guest.of(drafted(beats, taps)) else panic("the studio would refuse this figure")
}

test "a figure's guest keeps its name and looks, from one build to the next too" {
  dancer = dancer_of(guest_with(18, [1, 5, 9]))
  expect (dancer.name, dancer.look.hat, dancer.look.wall_hue) == ("Femi Riff", :bun, 4)
  expect dancer_of(guest_with(8, [1, 5])).name != dancer_of(guest_with(16, [1, 5])).name
}

test "a guest dances the figure, and its way on leads to the studio" with test_tabs {
  tab = open_tab("/")
  play_figure(tab, 18, [1, 5, 9])
  expect heading(tab) == "Femi Riff Guest" and tab.is_focused(css(".stage"))
  knock(tab, [1, 2, 7, 8, 13, 14])
  expect tab.texts(css(".bead")).join("") == "ABEFABCDABCDEFCDEF"
  expect said(tab) == "Every beat, once. The whole building is dancing! That earns a star."
  expect tab.count(css(".party .guest")) == 12
  if each(true, false) { tab.click("Back to the studio") } else { tab.press("n") }
  expect heading(tab) == "The studio" and tab.is_focused(css("main h2"))
  expect tab.count(css("nav .finished")) == 0
  expect tab.texts(css(".attic small")) == ["endless lodgers"]
  tab.click("Play")
  expect bar(tab) == ".".repeat(18)
}

test "a guest keeps its round, whatever becomes of the draft" with test_tabs {
  tab = open_tab("/")
  play_figure(tab, 18, [1, 5, 9])
  knock(tab, [1, 3])
  make_up(tab, 8, [1, 5])
  tab.reload()
  expect heading(tab) == "Femi Riff Guest" and bar(tab) == "A.B.A.B.A.B.?.?.?."
  tab.click("Take back")
  tab.click("Hint")
  expect said(tab).starts_with("Femi Riff whispers")
  follow_hints(tab)
  expect said(tab) == "Every beat, once. The whole building is dancing!"
}

test "a guest with a floor's figure doesn't share that floor's round" with test_tabs {
  tab = open_tab("/")
  go_to(tab, 3)
  knock(tab, [1])
  play_figure(tab, 12, [1, 5, 6])
  knock(tab, [2])
  expect bar(tab) == ".A...AA....."
  go_to(tab, 3)
  expect bar(tab) == "A...AA......"
}
