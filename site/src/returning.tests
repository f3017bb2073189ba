// Leaving a half-played round, by another flat or a reload, and coming back to it.
import test_tabs { css, open_tab }
import ./playing { bar, go_to, heading, knock, label_of, said }

with test_tabs

test "a half-played round is kept through a visit and a reload, and a full bar isn't" {
  tab = open_tab("/")
  go_to(tab, 10)
  knock(tab, [1, 10, 13, 22])
  go_to(tab, 9)
  go_to(tab, 10)
  tab.reload()
  expect heading(tab) == "The Great Orsini Floor 10"
  expect bar(tab) == "ABD.C.AD.B.ACD.B.AC.BDAC..BDAC.BD.C."
  expect said(tab) == "24 of 36 beats filled. 2 knocks to go."

  knock(tab, [25, 34])
  expect said(tab) == "Every beat, once. The whole building is dancing! That earns a star."
  go_to(tab, 9)
  go_to(tab, 10)
  expect bar(tab) == ".".repeat(36) and tab.is_disabled("Start over")
  expect label_of(tab, 10) == "Floor 10, The Great Orsini, starred"
  expect tab.count(css(".keepsake")) == 1
}

test "a dead end comes back after a reload, and its star stays lost" {
  tab = open_tab("/")
  knock(tab, [1, 4])
  tab.reload()
  expect bar(tab) == "AA?BB?" and said(tab).starts_with("Dead end")
  tab.click("Take back")
  expect bar(tab) == "AA...."
  tab.reload()
  knock(tab, [3, 5])
  expect label_of(tab, 1) == "Floor 1, Little Pip, finished"
}

test "a hint doesn't come back, but only Start over wins back the star that it cost" {
  tab = open_tab("/")
  go_to(tab, 3)
  tab.click("Hint")
  go_to(tab, 4)
  go_to(tab, 3)
  expect bar(tab) == "............" and tab.is_enabled("Start over")
  expect said(tab) == "Knock on any beat, and Mr. Finch answers. Fill every beat exactly once."

  starts_over = each(false, true)
  if starts_over { tab.click("Start over") }
  knock(tab, [1, 4, 7, 10])
  standing = if starts_over { "starred" } else { "finished" }
  expect label_of(tab, 3) == "Floor 3, Mr. Finch, {standing}"
}

test "the attic keeps its round while a floor is played" {
  tab = open_tab("/")
  tab.click("Attic")
  knock(tab, [1])
  go_to(tab, 4)
  knock(tab, [13])
  tab.reload()
  expect heading(tab) == "Dolores Floor 4" and bar(tab) == "A..A........A..A"
  tab.click("Attic")
  expect heading(tab) == "Young Odile Lodger 1" and bar(tab) == "A...A........A...A.............."
}

test "two tabs keep each other's rounds, and neither changes the other's bar" {
  (first, second) = (open_tab("/"), open_tab("/"))
  go_to(first, 3)
  go_to(second, 3)
  knock(first, [1, 4])
  expect bar(second) == "............"
  go_to(second, 4)
  knock(second, [13])
  first.reload()
  expect heading(first) == "Dolores Floor 4" and bar(first) == "A..A........A..A"
  go_to(first, 3)
  expect bar(first) == "A..BAA.BB..."
}
