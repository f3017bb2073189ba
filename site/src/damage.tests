// Opening the page on a save that's partly or wholly unreadable.
import test_tabs { BrowserTab, css, open_blank_tab, open_tab }
import ./playing { bar, heading, knock, label_of, tells_of_loss }

with test_tabs

const bad_finish = `{"floor":2,"knocks":"oops","has_star":true},`

const damaged_save = `{"finishes":[{"floor":1,"knocks":[0,2,4],"has_star":true},`
  + bad_finish
  + `{"floor":3,"knocks":[0,3,6,9],"has_star":false}],"lodgers_met":4}`

fn open_on(save: Str) -> BrowserTab {
  tab = open_blank_tab()
  tab.store(:local, "progress", save)
  tab.visit("/")
  tab
}

fn expect_the_rest(tab: BrowserTab) {
  expect label_of(tab, 1) == "Floor 1, Little Pip, starred"
  expect label_of(tab, 2) == "Floor 2, Mrs. Okafor"
  expect label_of(tab, 3) == "Floor 3, Mr. Finch, finished"
  expect tab.texts(css(".attic small")) == ["4 lodgers met"]
  expect heading(tab) == "Mrs. Okafor Floor 2"
}

test "one damaged finish costs only itself, and the page says so until the next knock" {
  tab = open_on(damaged_save)
  expect_the_rest(tab)
  expect bar(tab) == "............" and tells_of_loss(tab)
  knock(tab, [1])
  expect not tells_of_loss(tab)
  tab.reload()
  expect_the_rest(tab)
  expect bar(tab) == "A.A........." and not tells_of_loss(tab)
  expect tab.stored(:local, "progress.unread") == damaged_save
}

test "a save from before rounds were kept opens whole, with no word of a loss" {
  tab = open_on(damaged_save.replace(bad_finish, ""))
  expect_the_rest(tab)
  expect not tells_of_loss(tab)
  knock(tab, [1])
  expect tab.stored(:local, "progress.unread") is none
}

test "a save that can't be read at all is a fresh start, and the page says so" {
  expect not tells_of_loss(open_tab("/"))
  tab = open_on("nonsense")
  expect heading(tab) == "Little Pip Floor 1" and tab.count(css(".finished")) == 0
  expect tells_of_loss(tab)
  knock(tab, [1])
  expect tab.stored(:local, "progress.unread") == "nonsense"
}
