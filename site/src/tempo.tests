import test_tabs { BrowserTab, becomes_true, css, open_blank_tab, open_tab, wait }
import ./neighbors { floor_count, living_on }
import ./playing { aim, bar, beats_with, go_to, knock, said }

with test_tabs

// On the first floor a beat lasts 550 ms, and a lap 3.3 seconds.

test "Space and the button knock on the beat that's lit" {
  tab = open_tab("/")
  wait(1375ms)
  expect beats_with(tab, ".light#") == [3]
  tab.press("space")
  expect bar(tab) == "..AA.."
  wait(1100ms)
  tab.click("Knock now")
  expect bar(tab) == "..AABB"
}

test "every floor's star can be won in time, by someone who takes 200 ms to react" {
  set_time_limit(120s)
  floor = each(1..=floor_count)
  var round = copy living_on(floor).round
  while round.hint() is some(beat) { _ = round.knock(beat) }

  tab = open_tab("/")
  tab.set_frame_rate(20)
  go_to(tab, floor)
  for beat in round.knocks.sorted() {
    expect becomes_true(12s, () => tab.count(css(".light[data-beat='{beat + 1}']")) == 1)
    wait(200ms)
    tab.press("space")
    expect tab.attribute(css(".stage"), "aria-valuenow") == "{beat + 1}"
  }

  expect said(tab) == "Every beat, once. The whole building is dancing! That earns a star."
}

test "on the longest bar a beat lasts 300 ms, and the light comes back into a shorter one" {
  tab = open_tab("/")
  tab.set_frame_rate(20)
  go_to(tab, 10)
  wait(3150ms)
  expect beats_with(tab, ".light#") == [11]

  // Ten and a half beats are a lap of the first floor's bar, and four and a half more.
  go_to(tab, 1)
  wait(100ms)
  tab.press("space")
  expect bar(tab) == "....AA"
}

test "the light waits while the tab is hidden" {
  tab = open_tab("/")
  wait(1200ms)
  tab.hide()
  wait(5s)
  tab.show()
  wait(100ms)
  expect beats_with(tab, ".light#") == [3]
}

test "an answer shakes plaster loose on its own beats, lap after lap" {
  tab = open_tab("/")
  knock(tab, [3])
  expect beats_with(tab, ".puff.voice-0#") == [3, 4]

  // The waits add up to a lap. They end before the first tap, between the two, and after both.
  for _ in 0..4 {
    wait(1100ms)
    expect beats_with(tab, ".puff# .burst").is_empty()
    wait(500ms)
    expect beats_with(tab, ".puff# .burst") == [3]
    wait(600ms)
    expect beats_with(tab, ".puff# .burst") == [3, 4]
    wait(1100ms)
  }
}

test "at the slow pace a beat lasts a second" {
  tab = open_tab("/")
  tab.click("Slow")
  wait(3500ms)
  expect beats_with(tab, ".light#") == [4]
}

test "while everything is still, Space knocks where the broom is" {
  tab = open_tab("/")
  tab.click("Still")
  aim(tab, 5)
  wait(1s)
  tab.press("space")
  expect bar(tab) == "....AA" and tab.count(css(".light")) == 0
}

test "someone who asks for less motion starts with everything still" {
  tab = open_blank_tab()
  tab.set_reduced_motion(true)
  tab.visit("/")
  expect tab.texts(css("[aria-pressed=true]")) == ["Still"]
}

test "the keys take back, hint, start over and pause" {
  tab = open_tab("/")
  knock(tab, [1, 3])
  tab.press("z")
  expect bar(tab) == "AA...."
  tab.press("h")
  tab.press("enter")
  expect bar(tab) == "AABB.."
  tab.press("r")
  expect bar(tab) == "......"
  tab.press("p")
  expect tab.texts(css("[aria-pressed=true]")) == ["Still"]
}

test "holding Space down knocks only once" {
  tab = open_tab("/")
  tab.key_down("space")
  wait(1375ms)
  tab.key_repeat("space")
  expect bar(tab) == "AA...."
}

test "Knock now knocks on the beat that was lit when it was pressed, and not when it was let go" {
  tab = open_tab("/")
  tab.hover("Knock now")
  wait(1550ms)
  expect beats_with(tab, ".light#") == [3]
  tab.pointer_down()
  wait(150ms)
  tab.pointer_up()
  expect bar(tab) == "..AA.."
}

type Presser = mouse | finger | space_on_stage | space_on_button | enter_on_button

// Returns the beat that was lit as the press began.
fn press_for(tab: BrowserTab, presser: Presser, time: Duration) -> Int {
  if presser is :space_on_button | :enter_on_button { tab.focus("Knock now") }
  key = if presser == :enter_on_button { "enter" } else { "space" }
  tab.hover("Knock now")
  lit = beats_with(tab, ".light#")[0]
  match presser {
    :mouse => tab.pointer_down()
    :finger => tab.finger_down("Knock now", 20.0, 20.0)
    else => tab.key_down(key)
  }

  wait(time)
  match presser {
    :mouse => tab.pointer_up()
    :finger => tab.finger_up()
    else => tab.key_up(key)
  }

  lit
}

test "every way of knocking in time takes the beat that was lit as the press began" {
  set_time_limit(120s)
  presser = each(Presser.all)
  tab = open_tab("/")
  tab.set_frame_rate(20)

  // The presses begin at different points of the lap, and some of them outlast their beat.
  for time in [0ms, 150ms, 300ms, 450ms, 450ms] {
    wait(400ms)
    lit = press_for(tab, presser, time)
    expect beats_with(tab, ".puff#") == [lit, lit % 6 + 1].sorted()
    tab.press("r")
  }
}

test "a press that slides off Knock now doesn't knock, or lend its beat to the next press" {
  set_time_limit(120s)
  tab = open_tab("/")
  tab.hover("Knock now")
  tab.pointer_down()
  tab.hover(css("h1"))
  tab.pointer_up()
  wait(1375ms)
  expect bar(tab) == "......"
  expect press_for(tab, each(Presser.all), 0ms) == 3
  expect bar(tab) == "..AA.."
}

test "P starts the light again at the pace that it was stopped at" {
  tab = open_tab("/")
  tab.click("Slow")
  tab.press("p")
  tab.press("p")
  expect tab.texts(css("[aria-pressed=true]")) == ["Slow"]
}

type PaceMove = choose(Pace) | pause
type PaceMoves = List<PaceMove> where it.size <= 6

test "the light only ever moves at the speed that was last chosen" (moves: PaceMoves) {
  set_time_limit(120s)
  tab = open_tab("/")
  var speed = "Lively", is_stopped = false
  for move in moves {
    match move {
      :choose(chosen) => {
        tab.click(chosen.label)
        is_stopped = chosen == :still
        if not is_stopped { speed = chosen.label }
      }
      :pause => {
        tab.press("p")
        is_stopped = not is_stopped
      }
    }

    expect tab.texts(css("[aria-pressed=true]")) == [if is_stopped { "Still" } else { speed }]
  }
}
