// Saving beside another tab, and while storage is full. A damaged save is in damage.tests.
import test_tabs { css, open_tab }
import ./playing { bar, broom, go_to, knock, label_of, saved, set_save }

with test_tabs

test "two tabs keep each other's floors, and their own rounds" {
  (first, second) = (open_tab("/"), open_tab("/"))
  go_to(second, 3)
  knock(second, [1])
  knock(first, [1, 3, 5])
  expect bar(second) == "A...AA......"
  knock(second, [4, 7, 10])
  first.reload()
  expect first.count(css(".finished")) == 2
}

test "a tab that missed another's save doesn't write over it" {
  tab = open_tab("/")
  theirs = `{"finishes":[{"floor":3,"knocks":[0,3,6,9],"has_star":true}],"lodgers_met":3}`
  set_save(tab, theirs, is_heard: false)
  knock(tab, [1, 3, 5])
  tab.reload()
  expect label_of(tab, 1) == "Floor 1, Little Pip, starred"
  expect label_of(tab, 3) == "Floor 3, Mr. Finch, starred"
  expect tab.texts(css(".attic small")) == ["3 lodgers met"]
}

test "a floor that's finished while storage is full is saved with the next one" {
  tab = open_tab("/")
  tab.set_storage_full(true)
  knock(tab, [1, 3, 5])
  expect label_of(tab, 1) == "Floor 1, Little Pip, starred"
  expect saved(tab) is none
  tab.set_storage_full(false)
  go_to(tab, 3)
  knock(tab, [1, 4, 7, 10])
  tab.reload()
  expect label_of(tab, 1) == "Floor 1, Little Pip, starred"
  expect label_of(tab, 3) == "Floor 3, Mr. Finch, starred"
}

test "while storage is full, a round is kept through a visit, and saved with a later move" {
  tab = open_tab("/")
  tab.set_storage_full(true)
  knock(tab, [2])
  go_to(tab, 3)
  go_to(tab, 1)
  expect bar(tab) == ".AA..." and broom(tab) == "2"
  tab.set_storage_full(false)
  go_to(tab, 3)
  knock(tab, [1])
  tab.reload()
  go_to(tab, 1)
  expect bar(tab) == ".AA..."
}
