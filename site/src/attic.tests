// Which lodger the attic opens on, and how they are counted.
import test_tabs { css, open_tab }
import ./playing { bar, follow_hints, heading, knock, set_save }

with test_tabs

test "each visit to the attic brings that visit's lodger" {
  tab = open_tab("/")
  tab.click("Attic")
  for expected in ["Young Odile Lodger 1", "Sergeant Marlowe Lodger 2", "Young Santos Lodger 3"] {
    expect heading(tab) == expected
    follow_hints(tab)
    tab.click("Meet a lodger")
  }

  tab.reload()
  tab.click("Attic")
  expect heading(tab) == "Cousin Nakamura Lodger 4"
}

test "the attic counts each lodger once, and then has another" {
  tab = open_tab("/")
  tab.click("Attic")
  expect heading(tab).ends_with("Lodger 1")
  follow_hints(tab)
  tab.click("Take back")
  follow_hints(tab)
  expect tab.texts(css(".attic small")) == ["1 lodger met"]
  tab.click("Attic")
  expect heading(tab).ends_with("Lodger 2")
}

test "a tab that's still with an earlier lodger doesn't lower the count" {
  (slow, quick) = (open_tab("/"), open_tab("/"))
  slow.click("Attic")
  for _ in 0..2 {
    quick.click("Attic")
    follow_hints(quick)
  }

  follow_hints(slow)
  expect slow.texts(css(".attic small")) == ["2 lodgers met"]
  slow.click("Meet a lodger")
  expect heading(slow).ends_with("Lodger 3")
}

test "the way on leads to another lodger, even if the count hasn't gone up" {
  tab = open_tab("/")
  tab.click("Attic")
  follow_hints(tab)
  set_save(tab, none)
  tab.click("Meet a lodger")
  expect heading(tab) == "Sergeant Marlowe Lodger 2"

  set_save(tab, `{"lodgers_met":4294967295}`)
  tab.click("Attic")
  follow_hints(tab)
  tab.click("Meet a lodger")
  expect heading(tab) == "Young Odile Lodger 1"
}

test "choosing the attic keeps a half-played round with a lodger whom another tab has met" {
  (slow, quick) = (open_tab("/"), open_tab("/"))
  slow.click("Attic")
  knock(slow, [1])
  quick.click("Attic")
  follow_hints(quick)
  slow.click("Attic")
  expect heading(slow) == "Young Odile Lodger 1"
  expect bar(slow) == "A...A........A...A.............."
}
