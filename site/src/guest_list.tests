// Removing a guest, and what that must and mustn't forget.
import test_tabs { BrowserTab, css, open_blank_tab, open_tab }
import ./playing {
  bar, follow_hints, go_to, guests_listed, heading, knock, label_of, play_figure, remove_guest,
  saved, set_save, switch_taps,
}

with test_tabs

test "Remove asks first, and takes only that guest's rose and star" {
  tab = open_tab("/")
  go_to(tab, 3)
  knock(tab, [1, 4, 7, 10])
  play_figure(tab, 12, [1, 5, 6])
  tab.click("Studio")
  expect guests_listed(tab) == ["Kofi Brush"] and tab.count(css(".guests .keepsake")) == 0
  tab.click("Play")
  knock(tab, [1, 4, 7, 10])
  play_figure(tab, 8, [1, 5])
  knock(tab, [2])
  tab.click("Studio")
  expect guests_listed(tab) == ["Yara Toe", "Kofi Brush ★"]
  expect tab.count(css(".guests .keepsake")) == 1

  before = (tab.screen(), saved(tab))
  remove_guest(tab, "Kofi Brush", answer: "Keep")
  expect (tab.screen(), saved(tab)) == before
  remove_guest(tab, "Kofi Brush")
  tab.reload()
  expect heading(tab) == "Yara Toe Guest" and bar(tab) == ".A...A.."
  tab.click("Studio")
  expect guests_listed(tab) == ["Yara Toe"] and label_of(tab, 3) == "Floor 3, Mr. Finch, starred"
}

test "a guest that's removed and brought in again starts with nothing" {
  tab = open_tab("/")
  play_figure(tab, 8, [1, 5])
  knock(tab, [1, 2, 3, 4])
  tab.click("Take back")
  tab.click("Studio")
  remove_guest(tab, "Yara Toe")
  if each(false, true) {
    tab.reload()
    expect heading(tab) == "Little Pip Floor 1"
    tab.click("Studio")
  }

  expect guests_listed(tab).is_empty()
  tab.click("Play")
  expect bar(tab) == "........"
  tab.click("Studio")
  expect guests_listed(tab) == ["Yara Toe"] and tab.count(css(".keepsake")) == 0
}

test "the list says that there's no guest yet just while it's empty" {
  none_yet = "None yet. Play a figure, and a guest comes to dance it."
  tab = open_tab("/")
  tab.click("Studio")
  expect tab.is_visible(none_yet)
  switch_taps(tab, [2])
  tab.click("Play")
  tab.click("Studio")
  expect not tab.is_visible(none_yet)
  remove_guest(tab, "Esme Paddle")
  expect tab.is_visible(none_yet)
}

test "another tab plays on with a removed guest, and its next move lists the guest again" {
  (player, remover) = (open_tab("/"), open_tab("/"))
  play_figure(player, 8, [1, 5])
  knock(player, [1, 2, 3, 4])
  player.click("Start over")
  knock(player, [2])
  play_figure(remover, 18, [1, 5, 9])
  remover.click("Studio")
  remove_guest(remover, "Yara Toe")
  expect bar(player) == ".A...A.."

  // A knock that's refused isn't a move.
  knock(player, [6])
  expect guests_listed(remover) == ["Femi Riff"]
  knock(player, [3])
  expect guests_listed(remover) == ["Yara Toe", "Femi Riff"]
  remover.reload()
  expect bar(remover) == ".AB..AB."
}

test "Play and Remove in a tab that missed another's save don't write over it" {
  tab = open_tab("/")
  play_figure(tab, 8, [1, 5])
  tab.click("Studio")
  knocks = `"knocks":[0,1],"has_star":true`
  figure = `{"beats":4,"taps":[0,2]}`
  theirs = `{"guests":{"listings":[{"listed":#}],"roses":[{"guest":#,` + knocks + `}]}}`
  set_save(tab, theirs.replace("#", figure), is_heard: false)
  if each(true, false) { tab.click("Play") } else { remove_guest(tab, "Yara Toe") }
  tab.reload()
  tab.click("Studio")
  expect guests_listed(tab).count(name => name.ends_with("★")) == 1
}

// A plain model of the list as README.md gives it, which shares none of the game's code. Both bars
// have 4 beats.
table Visitor | name: Str      | taps: Str | second_knock: Int {
  pair        | "Otto Buffalo" | "1,2"     | 3
  spaced      | "Juno Scuff"   | "1,3"     | 2
}

data Row {
  visitor: Visitor,
  has_rose: Bool = false,
  has_star: Bool = false,
  is_marked: Bool = false,
}

type Ending = one_knock | flawless | hinted
type Step = open_link(Visitor) | play(Ending) | remove(Visitor) | change_tabs
type Steps = List<Step> where it.size <= 6

fn Row.text(self) -> Text {
  "{@visitor.name}{if @has_star { " ★" } else { "" }}{if @is_marked { " half-played" } else { "" }}"
}

fn place_of(visitor: Visitor, edit rows: List<Row>) -> Int {
  if rows.find_where(row => row.visitor == visitor) is some(at) { return at }
  rows.insert(0, Row { visitor })
  0
}

fn open_link(tab: BrowserTab, visitor: Visitor, edit rows: List<Row>) {
  tab.visit("/?bar=4&taps={visitor.taps}")
  tab.click("Still")
  _ = place_of(visitor, edit rows)
}

test "the list agrees with a plain model, while two tabs play and a third removes" (steps: Steps) {
  set_time_limit(120s)
  studio = open_tab("/")
  studio.click("Still")
  studio.click("Studio")
  var rows = List<Row>()
  var players = [(open_blank_tab(), Visitor.pair), (open_blank_tab(), Visitor.pair)]
  for (tab, visitor) in players { open_link(tab, visitor, edit rows) }

  for step in steps {
    (tab, playing_with) = players[0]
    match step {
      :change_tabs => players.swap(0, 1)
      :open_link(visitor) => {
        open_link(tab, visitor, edit rows)
        players[0].1 = visitor
      }
      :remove(visitor) => if rows.any(row => row.visitor == visitor) {
        remove_guest(studio, visitor.name)
        rows.retain(row => row.visitor != visitor)
      }
      :play(ending) => {
        tab.press("r")
        knock(tab, [1])
        if ending == :flawless { knock(tab, [playing_with.second_knock]) }
        if ending == :hinted { follow_hints(tab) }
        at = place_of(playing_with, edit rows)
        rows[at].is_marked = ending == :one_knock
        if ending != :one_knock { rows[at].has_rose = true }
        if ending == :flawless { rows[at].has_star = true }
      }
    }

    shown =
      studio.texts(css(".guests .about")).map(text => text.cut_text(" taps on").0.replace(" ", ""))
    expect shown == rows.map(row => row.text().replace(" ", ""))
    expect studio.count(css(".guests .keepsake")) == rows.count(row => row.has_rose)
  }
}
