// Leaving a half-played round, by another flat or a reload, and coming back to it.
import test_tabs { BrowserTab, css, open_tab }
import ./playing { bar, follow_hints, go_to, heading, knock, label_of, said, set_save }

with test_tabs

test "a half-played round is kept through a visit and a reload, and a full bar isn't" {
  tab = open_tab("/")
  go_to(tab, 10)
  knock(tab, [1, 10, 13, 22])
  go_to(tab, 9)
  go_to(tab, 10)
  tab.reload()
  expect heading(tab) == "The Great Orsini Floor 10"
  expect bar(tab) == "ABD.C.AD.B.ACD.B.AC.BDAC..BDAC.BD.C."
  expect said(tab) == "24 of 36 beats filled. 2 knocks to go."

  knock(tab, [25, 34])
  expect said(tab) == "Every beat, once. The whole building is dancing! That earns a star."
  go_to(tab, 9)
  go_to(tab, 10)
  expect bar(tab) == ".".repeat(36) and tab.is_disabled("Start over")
  expect label_of(tab, 10) == "Floor 10, The Great Orsini, starred"
  expect tab.count(css(".keepsake")) == 1
}

test "a dead end comes back after a reload, and its star stays lost" {
  tab = open_tab("/")
  knock(tab, [1, 4])
  tab.reload()
  expect bar(tab) == "AA?BB?" and said(tab).starts_with("Dead end")
  tab.click("Take back")
  expect bar(tab) == "AA...."
  tab.reload()
  knock(tab, [3, 5])
  expect label_of(tab, 1) == "Floor 1, Little Pip, finished"
}

test "a hint doesn't come back, but only Start over wins back the star that it cost" {
  tab = open_tab("/")
  go_to(tab, 3)
  tab.click("Hint")
  go_to(tab, 4)
  go_to(tab, 3)
  expect bar(tab) == "............" and tab.is_enabled("Start over")
  expect said(tab) == "Knock on any beat, and Mr. Finch answers. Fill every beat exactly once."

  starts_over = each(false, true)
  if starts_over { tab.click("Start over") }
  knock(tab, [1, 4, 7, 10])
  standing = if starts_over { "starred" } else { "finished" }
  expect label_of(tab, 3) == "Floor 3, Mr. Finch, {standing}"
}

test "the attic keeps its round while a floor is played" {
  tab = open_tab("/")
  tab.click("Attic")
  knock(tab, [1])
  go_to(tab, 4)
  knock(tab, [13])
  tab.reload()
  expect heading(tab) == "Dolores Floor 4" and bar(tab) == "A..A........A..A"
  tab.click("Attic")
  expect heading(tab) == "Young Odile Lodger 1" and bar(tab) == "A...A........A...A.............."
}

test "two tabs keep each other's rounds, and neither changes the other's bar" {
  (first, second) = (open_tab("/"), open_tab("/"))
  go_to(first, 3)
  go_to(second, 3)
  knock(first, [1, 4])
  expect bar(second) == "............"
  go_to(second, 4)
  knock(second, [13])
  first.reload()
  expect heading(first) == "Dolores Floor 4" and bar(first) == "A..A........A..A"
  go_to(first, 3)
  expect bar(first) == "A..BAA.BB..."
}

// game.tests has a model of the rules, for one tab on two floors. This one knows nothing of
// figures. It remembers what each tab showed, and so it covers the attic and a second tab too.
table Door | button: Str {
  first    | ".storey[data-floor='1']"
  attic    | ".attic"
}

type Beat = Int where 1 <= it <= 6

type Step =
  | knock_on(Beat)
  | nudge
  | undo
  | restart
  | hint
  | fill
  | enter(Door)
  | reload
  | change_tabs

type Steps = List<Step> where it.size <= 10

data Sight { heading: Text, tiles: List<Text>, is_star_lost: Bool }

fn sight_of(tab: BrowserTab, is_star_lost: Bool) -> Sight {
  Sight { heading: heading(tab), tiles: tab.texts(css(".tile text")), is_star_lost }
}

fn Sight.door(self) -> Door {
  if @heading.contains("Lodger") { :attic } else { :first }
}

fn Sight.knocked(self) -> Int { @tiles.count(mark => mark[0] is 'A'..='Z') }

fn Sight.is_half_played(self) -> Bool {
  @knocked() < @tiles.size and (@knocked() > 0 or @is_star_lost)
}

// What a flat should open on, given what was showing after each move.
fn kept_behind(door: Door, moves: [Sight]) -> Sight? {
  left = try moves.last_where(sight => sight.door() == door)
  if left.is_half_played() { left } else { none }
}

fn expect_opened(tab: BrowserTab, door: Door, moves: [Sight]) -> Sight {
  kept = kept_behind(door, moves)
  now = sight_of(tab, kept?.is_star_lost == true)
  expect now.door() == door
  if kept is some(left) { expect now == left } else { expect now.knocked() == 0 }
  expect not said(tab).contains("whispers") and tab.count(css(".commentary.clash")) == 0
  now
}

test "a flat opens just as its latest move left it, whichever tab made that" (steps: Steps) {
  set_time_limit(120s)
  var tabs = [open_tab("/"), open_tab("/")]
  for tab in tabs { tab.click("Still") }
  var sights = [sight_of(tabs[0], false), sight_of(tabs[1], false)]
  var moves = List<Sight>()

  for step in steps + [Step.reload] {
    (tab, before) = (tabs[0], sights[0])
    match step {
      :change_tabs => {
        tabs.swap(0, 1)
        sights.swap(0, 1)
      }
      :enter(door) => {
        tab.click(css(door.button))
        if door == before.door() and (door == :first or before.is_half_played()) {
          expect sight_of(tab, before.is_star_lost) == before
        } else if door != before.door() or heading(tab) != before.heading {
          sights[0] = expect_opened(tab, door, moves)
        }
      }
      :reload => {
        tab.reload()
        tab.click("Still")
        var door = Door.first
        if moves.last() is some(latest) and latest.is_half_played() {
          door = latest.door()
        } else if heading(tab) == "Mrs. Okafor Floor 2" {
          go_to(tab, 1)
        }

        sights[0] = expect_opened(tab, door, moves)
      }
      else => {
        is_hinted = step is :hint | :fill and tab.is_enabled("Hint")
        match step {
          :knock_on(beat) => knock(tab, [beat])
          :nudge => tab.press("l")
          :undo => tab.press("z")
          :restart => tab.press("r")
          :hint => tab.press("h")
          else => follow_hints(tab)
        }

        is_lost = before.is_star_lost or is_hinted or said(tab).starts_with("Dead end")
        sights[0] = sight_of(tab, is_lost and step != :restart)
        if is_hinted or sights[0] != before { moves.push(sights[0]) }
      }
    }

    expect sight_of(tabs[1], sights[1].is_star_lost) == sights[1]
  }

  // On an empty bar, Start over is offered just when the star has been lost.
  while tabs[0].is_enabled("Take back") { tabs[0].press("z") }
  expect tabs[0].is_enabled("Start over") == sights[0].is_star_lost
}

test "the attic opens on its round even with a lodger who's been met" {
  tab = open_tab("/")
  tab.click("Attic")
  follow_hints(tab)
  tab.click("Take back")
  left = (heading(tab), bar(tab))
  expect tab.texts(css(".attic small")) == ["1 lodger met"]
  go_to(tab, 1)
  tab.click("Attic")
  expect (heading(tab), bar(tab)) == left
  tab.reload()
  expect (heading(tab), bar(tab)) == left
}

test "a press that's refused, or has nothing to do, doesn't replace another tab's round" {
  (idle, busy) = (open_tab("/"), open_tab("/"))
  is_refused = each(true, false)
  if is_refused { knock(idle, [2]) }
  knock(busy, [1, 3])
  if is_refused {
    knock(idle, [3])
  } else {
    for key in ["z", "r"] { idle.press(key) }
  }

  idle.reload()
  expect bar(idle) == "AABB.."
}

// What can happen to the saved progress while a round is being played.
type Meanwhile = nothing | filled_here | filled_elsewhere | wiped

test "choosing the flat that's marked as open keeps its half-played round, whatever is saved" {
  set_time_limit(120s)
  (tab, other) = (open_tab("/"), open_tab("/"))
  set_save(tab, `{"lodgers_met":1}`)
  flat = each(css(".storey[data-floor='2']"), css(".attic"))
  tab.click(flat)
  knock(tab, [1])
  match each(Meanwhile.all) {
    :nothing => {}
    :filled_here => {
      follow_hints(tab)
      tab.click("Take back")
    }
    :filled_elsewhere => {
      other.click(flat)
      follow_hints(other)
    }
    :wiped => set_save(tab, none)
  }

  before = (heading(tab), bar(tab), said(tab))
  tab.click(css("nav [aria-current=true]"))
  expect (heading(tab), bar(tab), said(tab)) == before
}
