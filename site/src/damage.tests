// Opening the page on a save that's partly or wholly unreadable.
import test_tabs { BrowserTab, css, open_tab }
import ./playing {
  bar, damage_save, draft_shown, follow_hints, go_to, guests_listed, heading, knock, label_of,
  open_on, play_figure, saved, set_aside, set_save, tells_of_loss,
}

with test_tabs

const bad_finish = `{"floor":2,"knocks":"oops","has_star":true},`

const damaged_save = `{"finishes":[{"floor":1,"knocks":[0,2,4],"has_star":true},`
  + bad_finish
  + `{"floor":3,"knocks":[0,3,6,9],"has_star":false}],"lodgers_met":4}`

fn expect_the_rest(tab: BrowserTab) {
  expect label_of(tab, 1) == "Floor 1, Little Pip, starred"
  expect label_of(tab, 2) == "Floor 2, Mrs. Okafor"
  expect label_of(tab, 3) == "Floor 3, Mr. Finch, finished"
  expect tab.texts(css(".attic small")) == ["4 lodgers met"]
  expect heading(tab) == "Mrs. Okafor Floor 2"
}

test "one damaged finish costs only itself, and the page says so until the next knock" {
  tab = open_on(damaged_save)
  expect_the_rest(tab)
  expect bar(tab) == "............" and tells_of_loss(tab)
  knock(tab, [1])
  expect not tells_of_loss(tab)
  tab.reload()
  expect_the_rest(tab)
  expect bar(tab) == "A.A........." and not tells_of_loss(tab)
  expect set_aside(tab) == damaged_save
}

test "a save from before rounds were kept opens whole, with no word of a loss" {
  tab = open_on(damaged_save.replace(bad_finish, ""))
  expect_the_rest(tab)
  expect not tells_of_loss(tab)
  knock(tab, [1])
  expect set_aside(tab) is none
}

test "a save that can't be read at all is a fresh start, and the page says so" {
  expect not tells_of_loss(open_tab("/"))
  tab = open_on("nonsense")
  expect heading(tab) == "Little Pip Floor 1" and tab.count(css(".finished")) == 0
  expect tells_of_loss(tab)
  knock(tab, [1])
  expect set_aside(tab) == "nonsense"
}

// The parts of a save, each of which has to stand or fall alone. The # is where its value goes.
table Part | form: Str                                 | value: Str {
  star     | `{"floor":1,"knocks":#,"has_star":true}`  | "[0,2,4]"
  finish   | `{"floor":3,"knocks":#,"has_star":false}` | "[0,3,6,9]"
  count    | "#"                                       | "4"
  round    | `{"flat":{"floor":1},"knocks":#,"is_flawless":false}` | "[0,3]"
  lodging  | `{"flat":{"attic":0},"knocks":#,"is_flawless":true}` | "[0]"
}

// None of these will do for any part. The last few leave a save that isn't JSON at all.
table Junk    | text: Str {
  word        | `"oops"`
  null        | "null"
  negative    | "-1"
  fraction    | "4.5"
  huge        | "99999999999999999999"
  record      | `{"a":1,"a":2}`
  off_the_bar | "[99]"
  clash       | "[0,0]"
  nothing     | ""
  bare_word   | "oops"
  open_quote  | `"`
  open_list   | "[0,"
  open_brace  | "\{"
  close_brace | "\}"
}

data Harm { part: Part, junk: Junk, is_whole_part: Bool }
type Harms = List<Harm> where it.size <= 3

fn written(part: Part, harms: [Harm]) -> Text {
  harm = harms.first_where(harm => harm.part == part) else return part.form.replace("#", part.value)
  if harm.is_whole_part { harm.junk.text } else { part.form.replace("#", harm.junk.text) }
}

fn parts_shown(tab: BrowserTab) -> List<Part> {
  var shown = List<Part>()
  if label_of(tab, 1) == "Floor 1, Little Pip, starred" { shown.push(:star) }
  if label_of(tab, 3) == "Floor 3, Mr. Finch, finished" { shown.push(:finish) }
  if tab.texts(css(".attic small")) == ["4 lodgers met"] { shown.push(:count) }
  go_to(tab, 1)
  if bar(tab) == "AA?BB?" { shown.push(:round) }
  tab.click("Attic")
  if tab.count(css(".filled")) == 4 { shown.push(:lodging) }
  shown
}

test "damage costs just the parts that it touches, and is told of and set aside" (harms: Harms) {
  set_time_limit(120s)
  var text: Text =
    `{"finishes":[<star>,<finish>],"lodgers_met":<count>,"rounds":[<round>,<lodging>]}`
  for part in Part.all { text = text.replace("<{part.name}>", written(part, harms)) }
  unharmed = Part.all.filter(part => not harms.any(harm => harm.part == part))

  tab = open_on(text)
  expect parts_shown(tab) == unharmed and tells_of_loss(tab) == (harms.size > 0)
  go_to(tab, 2)
  knock(tab, [1])
  tab.reload()
  expect parts_shown(tab) == unharmed and not tells_of_loss(tab)
  expect set_aside(tab) == if harms.is_empty() { none } else { some(text) }
}

test "the line stays through hints, clashes, visits and reloads, until a knock is answered" {
  tab = open_on(
    `{"lodgers_met":"x","rounds":[{"flat":{"floor":1},"knocks":[0],"is_flawless":true}]}`
  )
  knock(tab, [2])
  tab.click("Hint")
  go_to(tab, 2)
  tab.reload()
  expect tells_of_loss(tab)
  knock(tab, [3])
  expect bar(tab) == "AABB.." and not tells_of_loss(tab)
}

test "damage that a tab comes upon as it saves is set aside and told of, and costs nothing more" {
  tab = open_tab("/")
  go_to(tab, 2)
  set_save(tab, damaged_save, is_heard: false)
  knock(tab, [1])
  expect_the_rest(tab)
  expect tells_of_loss(tab) and set_aside(tab) == damaged_save
}

test "while there's no room to set a damaged save aside, it isn't written over" {
  tab = open_on(damaged_save)
  tab.set_storage_full(true)
  knock(tab, [1, 2])
  go_to(tab, 1)
  go_to(tab, 2)
  expect bar(tab) == "ABAB........" and not tells_of_loss(tab)
  expect saved(tab) == damaged_save
  tab.set_storage_full(false)
  knock(tab, [5])
  tab.reload()
  expect_the_rest(tab)
  expect bar(tab) == "ABABC.C....." and set_aside(tab) == damaged_save
}

test "a save from before the studio opens whole, with no guests and the first draft" {
  tab = open_on(
    `{"finishes":[{"floor":1,"knocks":[0,2,4],"has_star":true}],"lodgers_met":4,`
      + `"rounds":[{"flat":{"floor":4},"knocks":[12],"is_flawless":true}],`
      + `"latest_move":{"floor":4},"has_loss":false}`
  )
  expect bar(tab) == "A..A........A..A" and label_of(tab, 1) == "Floor 1, Little Pip, starred"
  tab.click("Studio")
  expect draft_shown(tab) == "x..........." and guests_listed(tab).is_empty()
  tab.click("Beat 2")
  expect not tells_of_loss(tab) and set_aside(tab) is none
}

test "a guest whose figure can't be played is lost alone, with its round" {
  tab = open_tab("/")
  play_figure(tab, 18, [1, 5, 9])
  knock(tab, [1])
  play_figure(tab, 8, [1, 5])
  knock(tab, [1, 2, 3, 4])
  tab.click("Back to the studio")
  damage_save(tab, save => save.replace("[0,4,8]", "[0,1,3]"))
  tab.reload()
  expect heading(tab) == "Little Pip Floor 1" and tells_of_loss(tab)
  tab.click("Studio")
  expect guests_listed(tab) == ["Yara Toe ★"] and draft_shown(tab) == "x...x..."
}

test "a guest's rose that had a hint gains no star from being rescued" {
  tab = open_tab("/?bar=4&taps=1,2")
  tab.click("Hint")
  knock(tab, [1, 3])
  damage_save(tab, save => save[..save.size - 1])
  for is_damaged in [true, false] {
    tab.reload()
    expect tells_of_loss(tab) == is_damaged
    tab.click("Studio")
    expect tab.name_of(css(".entry")) == "Otto Buffalo, taps on beats 1 and 2 of 4, finished"
    expect guests_listed(tab) == ["Otto Buffalo"] and tab.count(css(".guests .keepsake")) == 1
    go_to(tab, 1)
    knock(tab, [1])
  }
}

test "damaged storage is a fresh start" {
  tab = open_tab("/")
  set_save(tab, each("nonsense", `{"finishes":[{"floor":1,"knocks":[99],"has_star":true}]}`))
  tab.reload()
  expect heading(tab) == "Little Pip Floor 1" and label_of(tab, 1) == "Floor 1, Little Pip"
}

test "a star that's saved with damaged knocks doesn't go to a round with hints" {
  tab = open_tab("/")
  set_save(tab, `{"finishes":[{"floor":1,"knocks":[99],"has_star":true}]}`)
  tab.reload()
  follow_hints(tab)
  expect label_of(tab, 1) == "Floor 1, Little Pip, finished"
}

test "a rose that was saved for one floor doesn't pass for another's" {
  tab = open_tab("/")
  knocks = `"knocks":[0,2,4],"has_star":true`
  set_save(tab, `{"finishes":[{"floor":1,` + knocks + `},{"floor":2,` + knocks + `}]}`)
  tab.reload()
  expect label_of(tab, 1) == "Floor 1, Little Pip, starred"
  expect label_of(tab, 2) == "Floor 2, Mrs. Okafor" and tab.count(css(".keepsake")) == 1
}
