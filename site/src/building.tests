import test_tabs { BrowserTab, css, open_tab, wait }
import ./playing { bar, beats_with, go_to, heading, knock, label_of, said }

with test_tabs

test "each floor has its own neighbor and figure" {
  tab = open_tab("/")
  go_to(tab, 4)
  expect heading(tab) == "Dolores Floor 4"
  expect tab.count(css(".score span")) == 8 and tab.count(css(".score .tap")) == 4
  knock(tab, [13, 3])
  expect bar(tab) == "A.BA.BB..B..A..A"
  expect said(tab) == "8 of 16 beats filled. 2 knocks to go."
}

test "going to a shorter bar leaves nothing behind from the longer one" {
  tab = open_tab("/")
  go_to(tab, 10)
  knock(tab, [36, 35])
  go_to(tab, 1)
  expect bar(tab) == "......"
    and said(tab) == "Knock on any beat, and Little Pip answers. Fill every beat exactly once."
  tab.press("space")
  expect said(tab) == "2 of 6 beats filled. 2 knocks to go."
}

test "choosing the floor that's already open keeps its knocks" {
  tab = open_tab("/")
  knock(tab, [2])
  go_to(tab, 1)
  expect bar(tab) == ".AA..."
}

test "a finished floor is lit after a reload, which opens the lowest unfinished one" {
  tab = open_tab("/")
  knock(tab, [1, 3])
  expect tab.count(css(".finished")) == 0
  knock(tab, [5])
  tab.reload()
  expect label_of(tab, 1) == "Floor 1, Little Pip, starred"
  expect label_of(tab, 2) == "Floor 2, Mrs. Okafor"
  expect tab.count(css(".finished")) == 1 and heading(tab) == "Mrs. Okafor Floor 2"
}

fn floors_dancing(tab: BrowserTab) -> List<Int> {
  List
    .filled_by(10, below => Int(below) + 1)
    .filter(floor => tab.count(css(".storey[data-floor='{floor}'] .tapping")) == 1)
}

test "during the party, each floor's tenant dances to one answer, while the light moves" {
  tab = open_tab("/")
  tab.set_frame_rate(20)
  knock(tab, [1, 3])

  // A beat lasts 550 ms here, so each look is in the middle of one.
  wait(275ms)
  for _ in 0..6 {
    expect floors_dancing(tab).is_empty()
    wait(550ms)
  }

  knock(tab, [5])
  dancing: List<List<Int>> = [[3, 6, 9], [1, 4, 7, 10], [2, 5, 8]]
  for beat in 1..=6 {
    expect beats_with(tab, ".party .petal.lit#") == [beat]
    expect floors_dancing(tab) == dancing[(beat - 1) / 2]
    wait(550ms)
  }

  tab.click(each("Still", "Studio"))
  for _ in 0..6 {
    expect floors_dancing(tab).is_empty()
    wait(550ms)
  }
}
