import test_tabs { css, open_tab }
import ./drafts { drafted }
import ./looks { Look }
import ./playing {
  bar, beats_with, follow_hints, go_to, guests_listed, heading, knock, make_up, play_figure, said,
  visit_guest,
}

// Beats are counted from 1 here, as they are on the screen.
pub fn guest_with(beats: Size, taps: [Size]) -> Guest {
  Guest.of(drafted(beats, taps)) else panic("the studio would refuse this figure")
}

test "a figure's guest keeps its name and looks, from one build to the next too" {
  dancer = dancer_of(guest_with(18, [1, 5, 9]))
  expect dancer.name == "Femi Riff"
  expect dancer.look
    == Look { hat: :bun, outfit: :skirt, skin: :brown, furniture: :books, wall_hue: 4 }
  expect dancer_of(guest_with(8, [1, 5])).name != dancer_of(guest_with(16, [1, 5])).name
}

test "a guest dances the figure, and its way on leads to the studio" with test_tabs {
  tab = open_tab("/")
  play_figure(tab, 18, [1, 5, 9])
  expect heading(tab) == "Femi Riff Guest" and tab.is_focused(css(".stage"))
  knock(tab, [1, 2, 7, 8, 13, 14])
  expect tab.texts(css(".bead")).join("") == "ABEFABCDABCDEFCDEF"
  expect said(tab) == "Every beat, once. The whole building is dancing! That earns a star."
  expect tab.count(css(".party .reveler")) == 12
  if each(true, false) { tab.click("Back to the studio") } else { tab.press("n") }
  expect heading(tab) == "The studio" and tab.is_focused(css("main h2"))
  expect tab.count(css("nav .finished")) == 0
  expect tab.texts(css(".attic small")) == ["endless lodgers"]
  expect guests_listed(tab) == ["Femi Riff ★"]
  expect tab.name_of(css(".entry")) == "Femi Riff, taps on beats 1, 5 and 9 of 18, starred"
  expect beats_with(tab, ".guests .petal.voice-4#") == [3, 13, 17]
  tab.click("Play")
  expect bar(tab) == ".".repeat(18)
  tab.click("Studio")
  expect guests_listed(tab) == ["Femi Riff ★"]
}

test "a guest keeps its round, whatever becomes of the draft" with test_tabs {
  tab = open_tab("/")
  play_figure(tab, 18, [1, 5, 9])
  knock(tab, [1, 3])
  make_up(tab, 8, [1, 5])
  tab.reload()
  expect heading(tab) == "Femi Riff Guest" and bar(tab) == "A.B.A.B.A.B.?.?.?."
  tab.click("Take back")
  tab.click("Hint")
  expect said(tab).starts_with("Femi Riff whispers")
  follow_hints(tab)
  expect said(tab) == "Every beat, once. The whole building is dancing!"
}

test "a guest with a floor's figure doesn't share that floor's round" with test_tabs {
  tab = open_tab("/")
  go_to(tab, 3)
  knock(tab, [1])
  play_figure(tab, 12, [1, 5, 6])
  knock(tab, [2])
  expect bar(tab) == ".A...AA....."
  go_to(tab, 3)
  expect bar(tab) == "A...AA......"
}

test "the newest guest is listed first, and each keeps its own round" with test_tabs {
  tab = open_tab("/")
  play_figure(tab, 18, [1, 5, 9])
  knock(tab, [1, 3])
  expect said(tab).starts_with("Dead end") and bar(tab) == "A.B.A.B.A.B.?.?.?."
  play_figure(tab, 8, [1, 5])
  knock(tab, [2])
  tab.reload()
  expect heading(tab) == "Yara Toe Guest" and bar(tab) == ".A...A.."
  tab.click("Studio")
  expect guests_listed(tab) == ["Yara Toe", "Femi Riff"] and tab.count(css(".keepsake")) == 0
  expect tab.texts(css(".guests small"))
    == ["taps on beats 1 and 5 of 8", "taps on beats 1, 5 and 9 of 18"]

  if each(true, false) { visit_guest(tab, "Femi Riff") } else { play_figure(tab, 18, [1, 5, 9]) }
  expect said(tab).starts_with("Dead end") and bar(tab) == "A.B.A.B.A.B.?.?.?."
  tab.click("Take back")
  knock(tab, [4, 7, 10, 13, 16])
  tab.click("Back to the studio")
  expect guests_listed(tab) == ["Yara Toe", "Femi Riff"]
  expect tab.is_visible("Femi Riff, taps on beats 1, 5 and 9 of 18, finished")
}

test "Play lists the guest for good, and isn't a move" with test_tabs {
  tab = open_tab("/")
  go_to(tab, 3)
  knock(tab, [1])
  play_figure(tab, 8, [1, 5])
  tab.reload()
  expect heading(tab) == "Mr. Finch Floor 3"
  tab.click("Studio")
  expect guests_listed(tab) == ["Yara Toe"]
}

test "a guest's star stays through a later round with hints" with test_tabs {
  tab = open_tab("/")
  play_figure(tab, 8, [1, 5])
  knock(tab, [4, 3, 2, 1])
  tab.click("Start over")
  follow_hints(tab)
  tab.click("Studio")
  expect guests_listed(tab) == ["Yara Toe ★"]
  expect beats_with(tab, ".guests .petal.voice-0#") == [1, 5]
}
