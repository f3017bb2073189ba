// What earns a star, what costs it, and what brings it back within reach.
import test_tabs { open_tab }
import ./playing { bar, follow_hints, go_to, knock, label_of, said }

with test_tabs

test "a dead end or a hint costs the star, a clash doesn't, and a star is kept" {
  tab = open_tab("/")
  knock(tab, [1, 4])
  tab.click("Take back")
  knock(tab, [3, 5])
  expect label_of(tab, 1) == "Floor 1, Little Pip, finished"
  tab.click("Start over")
  follow_hints(tab)
  expect label_of(tab, 1) == "Floor 1, Little Pip, finished"
  tab.click("Start over")
  knock(tab, [1, 2, 3, 5])
  expect label_of(tab, 1) == "Floor 1, Little Pip, starred"
  tab.click("Start over")
  follow_hints(tab)
  expect label_of(tab, 1) == "Floor 1, Little Pip, starred"
}

test "taking every knock back isn't a fresh start, and doesn't bring the star back" {
  tab = open_tab("/")
  if each(true, false) { knock(tab, [1, 4]) } else { tab.click("Hint") }
  for _ in 0..3 { tab.press("z") }
  expect bar(tab) == "......"
  knock(tab, [1, 3, 5])
  expect said(tab) == "Every beat, once. The whole building is dancing!"
  expect label_of(tab, 1) == "Floor 1, Little Pip, finished"
}

test "a dead end or a hint on one floor doesn't cost the next floor's star" {
  tab = open_tab("/")
  if each(true, false) { knock(tab, [1, 4]) } else { tab.click("Hint") }
  go_to(tab, 3)
  expect said(tab) == "Knock on any beat, and Mr. Finch answers. Fill every beat exactly once."
  knock(tab, [1, 4, 7, 10])
  expect label_of(tab, 3) == "Floor 3, Mr. Finch, starred"
}

test "choosing the floor that's already open doesn't bring its star back" {
  tab = open_tab("/")
  tab.click("Hint")
  go_to(tab, 1)
  knock(tab, [1, 3, 5])
  expect label_of(tab, 1) == "Floor 1, Little Pip, finished"
}

test "Start over brings the star back within reach, even from an empty bar" {
  tab = open_tab("/")
  if each(true, false) {
    tab.click("Hint")
  } else {
    knock(tab, [1, 4])
    for _ in 0..2 { tab.click("Take back") }
  }

  expect bar(tab) == "......"
  expect tab.is_enabled("Start over")
  tab.click("Start over")
  knock(tab, [1, 3, 5])
  expect said(tab) == "Every beat, once. The whole building is dancing! That earns a star."
}
