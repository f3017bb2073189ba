import test_tabs { BrowserTab, css, open_tab, wait }
import ./playing {
  bar, beats_with, follow_hints, go_to, heading, knock, label_of, said, saved, set_save,
}

with test_tabs

test "each floor has its own neighbor and figure" {
  tab = open_tab("/")
  go_to(tab, 4)
  expect heading(tab) == "Dolores Floor 4"
  expect tab.count(css(".score span")) == 8 and tab.count(css(".score .tap")) == 4
  knock(tab, [13, 3])
  expect bar(tab) == "A.BA.BB..B..A..A"
  expect said(tab) == "8 of 16 beats filled. 2 knocks to go."
}

test "going to a shorter bar leaves nothing behind from the longer one" {
  tab = open_tab("/")
  go_to(tab, 10)
  knock(tab, [36, 35])
  go_to(tab, 1)
  expect bar(tab) == "......"
    and said(tab) == "Knock on any beat, and Little Pip answers. Fill every beat exactly once."
  tab.press("space")
  expect said(tab) == "2 of 6 beats filled. 2 knocks to go."
}

test "choosing the floor that's already open keeps its knocks" {
  tab = open_tab("/")
  knock(tab, [2])
  go_to(tab, 1)
  expect bar(tab) == ".AA..."
}

test "a dead end is called while answers still fit, and no more are taken" {
  tab = open_tab("/")
  go_to(tab, 2)
  knock(tab, [1, 7])
  expect bar(tab) == "A.A.?.B.B.?."
  knock(tab, [2])
  expect bar(tab) == "A.A.?.B.B.?."
}

test "a finished floor is lit after a reload, which opens the lowest unfinished one" {
  tab = open_tab("/")
  knock(tab, [1, 3])
  expect tab.count(css(".finished")) == 0
  knock(tab, [5])
  tab.reload()
  expect label_of(tab, 1) == "Floor 1, Little Pip, starred"
  expect label_of(tab, 2) == "Floor 2, Mrs. Okafor"
  expect tab.count(css(".finished")) == 1 and heading(tab) == "Mrs. Okafor Floor 2"
}

test "a dead end or a hint costs the star, a clash doesn't, and a star is kept" {
  tab = open_tab("/")
  knock(tab, [1, 4])
  tab.click("Take back")
  knock(tab, [3, 5])
  expect label_of(tab, 1) == "Floor 1, Little Pip, finished"
  tab.click("Start over")
  follow_hints(tab)
  expect label_of(tab, 1) == "Floor 1, Little Pip, finished"
  tab.click("Start over")
  knock(tab, [1, 2, 3, 5])
  expect label_of(tab, 1) == "Floor 1, Little Pip, starred"
  tab.click("Start over")
  follow_hints(tab)
  expect label_of(tab, 1) == "Floor 1, Little Pip, starred"
}

test "taking every knock back isn't a fresh start, and doesn't bring the star back" {
  tab = open_tab("/")
  if each(true, false) { knock(tab, [1, 4]) } else { tab.click("Hint") }
  for _ in 0..3 { tab.press("z") }
  expect bar(tab) == "......"
  knock(tab, [1, 3, 5])
  expect said(tab) == "Every beat, once. The whole building is dancing!"
  expect label_of(tab, 1) == "Floor 1, Little Pip, finished"
}

test "a dead end or a hint on one floor doesn't cost the next floor's star" {
  tab = open_tab("/")
  if each(true, false) { knock(tab, [1, 4]) } else { tab.click("Hint") }
  go_to(tab, 3)
  expect said(tab) == "Knock on any beat, and Mr. Finch answers. Fill every beat exactly once."
  knock(tab, [1, 4, 7, 10])
  expect label_of(tab, 3) == "Floor 3, Mr. Finch, starred"
}

test "choosing the floor that's already open doesn't bring its star back" {
  tab = open_tab("/")
  tab.click("Hint")
  go_to(tab, 1)
  knock(tab, [1, 3, 5])
  expect label_of(tab, 1) == "Floor 1, Little Pip, finished"
}

test "each visit to the attic brings that visit's lodger" {
  tab = open_tab("/")
  tab.click("Attic")
  for expected in ["Young Odile Lodger 1", "Sergeant Marlowe Lodger 2", "Young Santos Lodger 3"] {
    expect heading(tab) == expected
    follow_hints(tab)
    tab.click("Meet a lodger")
  }

  tab.reload()
  tab.click("Attic")
  expect heading(tab) == "Cousin Nakamura Lodger 4"
}

test "the attic counts each lodger once, and then has another" {
  tab = open_tab("/")
  tab.click("Attic")
  expect heading(tab).ends_with("Lodger 1")
  follow_hints(tab)
  tab.click("Take back")
  follow_hints(tab)
  expect tab.texts(css(".attic small")) == ["1 lodger met"]
  tab.click("Attic")
  expect heading(tab).ends_with("Lodger 2")
}

test "two tabs keep each other's floors, and their own rounds" {
  (first, second) = (open_tab("/"), open_tab("/"))
  go_to(second, 3)
  knock(second, [1])
  knock(first, [1, 3, 5])
  expect bar(second) == "A...AA......"
  knock(second, [4, 7, 10])
  first.reload()
  expect first.count(css(".finished")) == 2
}

test "damaged storage is a fresh start" {
  tab = open_tab("/")
  set_save(tab, each("nonsense", `{"finishes":[{"floor":1,"knocks":[99],"has_star":true}]}`))
  tab.reload()
  expect heading(tab) == "Little Pip Floor 1" and label_of(tab, 1) == "Floor 1, Little Pip"
}

test "a star that's saved with damaged knocks doesn't go to a round with hints" {
  tab = open_tab("/")
  set_save(tab, `{"finishes":[{"floor":1,"knocks":[99],"has_star":true}]}`)
  tab.reload()
  follow_hints(tab)
  expect label_of(tab, 1) == "Floor 1, Little Pip, finished"
}

test "a tab that's still with an earlier lodger doesn't lower the count" {
  (slow, quick) = (open_tab("/"), open_tab("/"))
  slow.click("Attic")
  for _ in 0..2 {
    quick.click("Attic")
    follow_hints(quick)
  }

  follow_hints(slow)
  expect slow.texts(css(".attic small")) == ["2 lodgers met"]
  slow.click("Meet a lodger")
  expect heading(slow).ends_with("Lodger 3")
}

test "the way on leads to another lodger, even if the count hasn't gone up" {
  tab = open_tab("/")
  tab.click("Attic")
  follow_hints(tab)
  set_save(tab, none)
  tab.click("Meet a lodger")
  expect heading(tab) == "Sergeant Marlowe Lodger 2"

  set_save(tab, `{"lodgers_met":4294967295}`)
  tab.click("Attic")
  follow_hints(tab)
  tab.click("Meet a lodger")
  expect heading(tab) == "Young Odile Lodger 1"
}

test "a rose that was saved for one floor doesn't pass for another's" {
  tab = open_tab("/")
  knocks = `"knocks":[0,2,4],"has_star":true`
  set_save(tab, `{"finishes":[{"floor":1,` + knocks + `},{"floor":2,` + knocks + `}]}`)
  tab.reload()
  expect label_of(tab, 1) == "Floor 1, Little Pip, starred"
  expect label_of(tab, 2) == "Floor 2, Mrs. Okafor" and tab.count(css(".keepsake")) == 1
}

test "many stranded beats are counted, and not listed" {
  tab = open_tab("/")
  go_to(tab, 6)
  knock(tab, [1, 4])
  expect beats_with(tab, ".stranded#") == [9, 19, 21, 23]
  expect said(tab)
    == "Dead end: no answer can reach the 4 marked beats now. Take back the last knock."
}

test "the heading shows the taps and rests in order" {
  tab = open_tab("/")
  go_to(tab, 3)
  for place in 1..=6 {
    expect tab.count(css(".score .tap:nth-child({place})")) == Int(place is 1 | 5 | 6)
  }
}

test "choosing the attic keeps a half-played round with a lodger whom another tab has met" {
  (slow, quick) = (open_tab("/"), open_tab("/"))
  slow.click("Attic")
  knock(slow, [1])
  quick.click("Attic")
  follow_hints(quick)
  slow.click("Attic")
  expect heading(slow) == "Young Odile Lodger 1"
  expect bar(slow) == "A...A........A...A.............."
}

// What can happen to the saved progress while a round is being played.
type Meanwhile = nothing | filled_here | filled_elsewhere | wiped

test "choosing the flat that's marked as open keeps its half-played round, whatever is saved" {
  set_time_limit(120s)
  (tab, other) = (open_tab("/"), open_tab("/"))
  set_save(tab, `{"lodgers_met":1}`)
  flat = each(css(".storey[data-floor='2']"), css(".attic"))
  tab.click(flat)
  knock(tab, [1])
  match each(Meanwhile.all) {
    :nothing => {}
    :filled_here => {
      follow_hints(tab)
      tab.click("Take back")
    }
    :filled_elsewhere => {
      other.click(flat)
      follow_hints(other)
    }
    :wiped => set_save(tab, none)
  }

  before = (heading(tab), bar(tab), said(tab))
  tab.click(css("nav [aria-current=true]"))
  expect (heading(tab), bar(tab), said(tab)) == before
}

test "a tab that missed another's save doesn't write over it" {
  tab = open_tab("/")
  theirs = `{"finishes":[{"floor":3,"knocks":[0,3,6,9],"has_star":true}],"lodgers_met":3}`
  set_save(tab, theirs, is_heard: false)
  knock(tab, [1, 3, 5])
  tab.reload()
  expect label_of(tab, 1) == "Floor 1, Little Pip, starred"
  expect label_of(tab, 3) == "Floor 3, Mr. Finch, starred"
  expect tab.texts(css(".attic small")) == ["3 lodgers met"]
}

test "a floor that's finished while storage is full is saved with the next one" {
  tab = open_tab("/")
  tab.set_storage_full(true)
  knock(tab, [1, 3, 5])
  expect label_of(tab, 1) == "Floor 1, Little Pip, starred"
  expect saved(tab) is none
  tab.set_storage_full(false)
  go_to(tab, 3)
  knock(tab, [1, 4, 7, 10])
  tab.reload()
  expect label_of(tab, 1) == "Floor 1, Little Pip, starred"
  expect label_of(tab, 3) == "Floor 3, Mr. Finch, starred"
}

fn floors_dancing(tab: BrowserTab) -> List<Int> {
  List
    .filled_by(10, below => Int(below) + 1)
    .filter(floor => tab.count(css(".storey[data-floor='{floor}'] .tapping")) == 1)
}

test "during the party, each floor's tenant dances to one answer, while the light moves" {
  tab = open_tab("/")
  tab.set_frame_rate(20)
  knock(tab, [1, 3])

  // A beat lasts 550 ms here, so each look is in the middle of one.
  wait(275ms)
  for _ in 0..6 {
    expect floors_dancing(tab).is_empty()
    wait(550ms)
  }

  knock(tab, [5])
  dancing: List<List<Int>> = [[3, 6, 9], [1, 4, 7, 10], [2, 5, 8]]
  for beat in 1..=6 {
    expect beats_with(tab, ".party .petal.lit#") == [beat]
    expect floors_dancing(tab) == dancing[(beat - 1) / 2]
    wait(550ms)
  }

  tab.click(each("Still", "Studio"))
  for _ in 0..6 {
    expect floors_dancing(tab).is_empty()
    wait(550ms)
  }
}
