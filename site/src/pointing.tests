// Aiming and knocking with a mouse or a finger. A press that wasn't meant is in presses.tests.
import test_tabs { css, open_tab, wait }
import ./measuring { in_line_with, middle_of_beat, move_mouse, press, put_finger, slide_finger }
import ./playing { aim, bar, beats_with, broom, heading, said, wait_to_settle }

with test_tabs

test "the first round in README.md goes as it's shown" {
  tab = open_tab("/")
  wait_to_settle()
  for (beat, drawn, line) in [
    (6, "A....A", "2 of 6 beats filled. 2 knocks to go."),
    (4, "A..BBA", "4 of 6 beats filled. 1 knock to go."),
    (2, "ACCBBA", "Every beat, once. The whole building is dancing! That earns a star."),
  ] {
    press(tab, :mouse, middle_of_beat(tab, beat))
    expect bar(tab) == drawn and said(tab) == line
  }

  tab.click("On to floor 2")
  expect heading(tab) == "Mrs. Okafor Floor 2"
}

test "a click knocks on the beat under it, and a double click knocks only once" {
  tab = open_tab("/")
  wait_to_settle()
  move_mouse(tab, in_line_with(tab, 4, 300.0))
  expect beats_with(tab, ".preview # .free") == [4, 5]
  tab.double_click(css(".stage"))
  expect bar(tab) == "...AA."
}

test "a finger can slide to its beat before it knocks" {
  tab = open_tab("/")
  wait_to_settle()
  put_finger(tab, in_line_with(tab, 1, 300.0))
  slide_finger(tab, in_line_with(tab, 3, 300.0))
  expect bar(tab) == "......"
  tab.finger_up()
  expect bar(tab) == "..AA.."
}

test "a right click, a press that leaves the stage, and a scroll don't knock" {
  tab = open_tab("/")
  wait_to_settle()
  tab.right_click(css(".stage"))
  move_mouse(tab, in_line_with(tab, 2, 300.0))
  tab.pointer_down()
  tab.hover(css("h1"))
  tab.pointer_up()
  put_finger(tab, in_line_with(tab, 2, 300.0))
  slide_finger(tab, in_line_with(tab, 2, 100.0))
  tab.finger_up()
  expect bar(tab) == "......"
}

test "the broom stands under the beat that it's aimed at" {
  tab = open_tab("/")
  aim(tab, 5)
  wait(1s)
  expect broom(tab) == "5"
  expect (tab.bounding_box(css(".handle")).x - middle_of_beat(tab, 5).x).abs() < 5.0
}
