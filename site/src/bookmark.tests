import test_tabs { BrowserTab, css, open_tab }
import ./playing { follow_hints, go_to, knock, play_figure, visit_guest }

with test_tabs

// The names of the buttons that show the mark. A screen reader has to be told of the same ones.
fn marked(tab: BrowserTab) -> List<Text> {
  shown = tab.texts(css("button:has(.bookmark)"))
  expect tab.texts(css("button[aria-describedby]")) == shown
  names = ["Femi Riff", "Yara Toe", "Attic", "Orsini", "Finch", "Pip"]
  shown.map(text => names.first_where(name => text.contains(name)) else text)
}

test "a floor or the attic is marked just while it keeps a half-played round" {
  tab = open_tab("/")
  expect marked(tab).is_empty()
  knock(tab, [1])
  expect tab.texts(css(".bookmark")) == ["half-played"] and marked(tab) == ["Pip"]
  go_to(tab, 3)
  tab.click("Hint")
  tab.click("Attic")
  knock(tab, [1])
  tab.reload()
  expect marked(tab) == ["Attic", "Finch", "Pip"]
  follow_hints(tab)
  expect marked(tab) == ["Finch", "Pip"]
  tab.click("Take back")
  go_to(tab, 3)
  tab.click("Start over")
  go_to(tab, 1)
  tab.click("Take back")
  expect marked(tab) == ["Attic"]
}

test "each guest has its own mark, which a floor with the same figure doesn't share" {
  tab = open_tab("/")
  play_figure(tab, 18, [1, 5, 9])
  knock(tab, [1, 3])
  play_figure(tab, 8, [1, 5])
  knock(tab, [2])
  go_to(tab, 3)
  knock(tab, [1])
  play_figure(tab, 12, [1, 5, 6])
  tab.reload()
  tab.click("Studio")
  expect marked(tab) == ["Yara Toe", "Femi Riff", "Finch"]
  visit_guest(tab, "Yara Toe")
  knock(tab, [1, 3, 4])
  tab.click("Back to the studio")
  expect marked(tab) == ["Femi Riff", "Finch"]
}

test "in the studio's list, the mark stands clear of the guest's name" {
  tab = open_tab("/?bar=8&taps=1,5")
  knock(tab, [1])
  tab.click("Studio")
  (name, mark) = (tab.bounding_box(css(".guests strong")), tab.bounding_box(css(".bookmark")))
  expect mark.x - (name.x + name.width) >= 8.0
}
