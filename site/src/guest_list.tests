// Removing a guest, and what that must and mustn't forget.
import test_tabs { css, open_tab }
import ./playing { bar, go_to, guests_listed, heading, knock, label_of, play_figure, remove_guest }

with test_tabs

test "Remove asks first, and takes only that guest's rose and star" {
  tab = open_tab("/")
  go_to(tab, 3)
  knock(tab, [1, 4, 7, 10])
  play_figure(tab, 12, [1, 5, 6])
  tab.click("Studio")
  expect guests_listed(tab) == ["Kofi Brush"] and tab.count(css(".guests .keepsake")) == 0
  tab.click("Play")
  knock(tab, [1, 4, 7, 10])
  play_figure(tab, 8, [1, 5])
  knock(tab, [2])
  tab.click("Studio")
  expect guests_listed(tab) == ["Yara Toe", "Kofi Brush ★"]
  expect tab.count(css(".guests .keepsake")) == 1

  before = (tab.screen(), tab.stored(:local, "progress"))
  remove_guest(tab, "Kofi Brush", answer: "Keep")
  expect (tab.screen(), tab.stored(:local, "progress")) == before
  remove_guest(tab, "Kofi Brush")
  tab.reload()
  expect heading(tab) == "Yara Toe Guest" and bar(tab) == ".A...A.."
  tab.click("Studio")
  expect guests_listed(tab) == ["Yara Toe"] and label_of(tab, 3) == "Floor 3, Mr. Finch, starred"
}

test "a guest that's removed and brought in again starts with nothing" {
  tab = open_tab("/")
  play_figure(tab, 8, [1, 5])
  knock(tab, [1, 2, 3, 4])
  tab.click("Take back")
  tab.click("Studio")
  remove_guest(tab, "Yara Toe")
  if each(false, true) {
    tab.reload()
    expect heading(tab) == "Little Pip Floor 1"
    tab.click("Studio")
  }

  expect guests_listed(tab).is_empty()
  tab.click("Play")
  expect bar(tab) == "........"
  tab.click("Studio")
  expect guests_listed(tab) == ["Yara Toe"] and tab.count(css(".keepsake")) == 0
}

test "another tab plays on with a removed guest, and its next move lists the guest again" {
  (player, remover) = (open_tab("/"), open_tab("/"))
  play_figure(player, 8, [1, 5])
  knock(player, [1, 2, 3, 4])
  player.click("Start over")
  knock(player, [2])
  play_figure(remover, 18, [1, 5, 9])
  remover.click("Studio")
  remove_guest(remover, "Yara Toe")
  expect bar(player) == ".A...A.."

  // A knock that's refused isn't a move.
  knock(player, [6])
  expect guests_listed(remover) == ["Femi Riff"]
  knock(player, [3])
  expect guests_listed(remover) == ["Yara Toe", "Femi Riff"]
  remover.reload()
  expect bar(remover) == ".AB..AB."
}

test "Play and Remove in a tab that missed another's save don't write over it" {
  tab = open_tab("/")
  play_figure(tab, 8, [1, 5])
  tab.click("Studio")
  knocks = `"knocks":[0,1],"has_star":true`
  figure = `{"beats":4,"taps":[0,2]}`
  theirs = `{"guests":{"listings":[{"listed":#}],"roses":[{"guest":#,` + knocks + `}]}}`
  tab.store(:local, "progress", theirs.replace("#", figure), is_heard: false)
  if each(true, false) { tab.click("Play") } else { remove_guest(tab, "Yara Toe") }
  tab.reload()
  tab.click("Studio")
  expect guests_listed(tab).count(name => name.ends_with("★")) == 1
}
