import test_tabs { BrowserTab, css, open_tab }
import ./measuring { scrolled_by }
import ./playing {
  bar, draft_shown, go_to, heading, knock, make_up, open_on, open_phone, saved, set_aside, set_bar,
  switch_taps, tells_of_loss, verdict, wait_to_settle,
}

with test_tabs

fn offered(tab: BrowserTab) -> List<Text> { tab.texts(css(".verdict button")) }

test "the studio says what's wrong with the draft, which lasts through a reload" {
  tab = open_tab("/")
  tab.click("Studio")
  expect draft_shown(tab) == "x..........."
  expect verdict(tab) == "Add another tap." and offered(tab).is_empty()
  switch_taps(tab, [2, 3, 4, 5])
  expect verdict(tab) == "5 taps can't share 12 beats evenly." and offered(tab).is_empty()
  set_bar(tab, 4)
  expect verdict(tab) == "That would take 1 knock. It must take 2 to 8." and offered(tab).is_empty()
  set_bar(tab, 18)
  switch_taps(tab, [3, 4])
  expect draft_shown(tab) == "xx................"
  expect verdict(tab) == "That would take 9 knocks. It must take 2 to 8."
    and offered(tab).is_empty()
  for _ in 0..2 { tab.click("Shorten the bar") }
  expect verdict(tab) == "This fills its bar in 8 knocks." and offered(tab) == ["Play"]
  tab.reload()
  tab.click("Studio")
  expect draft_shown(tab) == "xx.............." and tab.value("Beats in the bar") == "16"
}

test "a figure that no knocks can fill is mended by moving one tap, if it can be" {
  tab = open_tab("/")
  make_up(tab, 12, [1, 2, 4])
  expect verdict(tab) == "No knocks can fill this bar."
  expect offered(tab) == ["Move the tap on 4 to 3"]
  tab.click("Move the tap on 4 to 3")
  expect draft_shown(tab) == "xxx........." and verdict(tab) == "This fills its bar in 4 knocks."
  expect tab.is_focused("Play")
  make_up(tab, 12, [1, 4, 7])
  expect verdict(tab) == "No knocks can fill this bar. Moving one tap won't mend it."
  expect offered(tab).is_empty()
  make_up(tab, 36, [1, 7, 12, 18, 23, 31])
  expect offered(tab) == ["Move the tap on 7 to 5"]
}

test "the draft can be edited by keyboard, within its limits, and beat 1 stays a tap" {
  tab = open_tab("/")
  tab.click("Studio")
  expect tab.is_focused(css("main h2"))
  tab.press_in("Beat 1", "space")
  for key in ["right", "right", "space", "end", "enter", "left", "enter", "space"] {
    tab.press(key)
  }

  expect draft_shown(tab) == "x.x........x"
  set_bar(tab, 35)
  tab.press_in("Lengthen the bar", "enter")
  expect draft_shown(tab).size == 36 and tab.is_disabled("Lengthen the bar")
  tab.press_in("Beats in the bar", "home")
  expect draft_shown(tab) == "x.x." and tab.is_disabled("Shorten the bar")
}

test "sliding too far and back drops no taps" {
  tab = open_tab("/")
  make_up(tab, 12, [1, 12])
  wait_to_settle()
  slider = tab.bounding_box("Beats in the bar")
  tab.point_at("Beats in the bar", slider.width / 4.0, slider.height / 2.0)
  tab.pointer_down()
  tab.point_at("Beats in the bar", 1.0, slider.height / 2.0)
  expect tab.texts(css(".length strong")) == ["4 beats"]
  tab.point_at("Beats in the bar", slider.width - 1.0, slider.height / 2.0)
  tab.pointer_up()
  expect draft_shown(tab) == "x..........x" + ".".repeat(24)
}

fn expect_draft(tab: BrowserTab, draft: Str) {
  expect draft_shown(tab) == draft and tab.value("Beats in the bar") == "{draft.size}"
  expect tab.texts(css(".length strong")) == ["{draft.size} beats"]
}

// How far along the slider a length is, in pixels. The thumb keeps inside both ends.
fn along_slider(tab: BrowserTab, beats: Int) -> F64 {
  9.0 + (tab.bounding_box("Beats in the bar").width - 18.0) * F64(beats - 4) / 32.0
}

fn open_draft_on_phone(width: Int, height: Int) -> BrowserTab {
  tab = open_phone(width, height)
  make_up(tab, 18, [1, 5, 9])
  wait_to_settle()
  tab
}

test "a swipe up from the slider scrolls and leaves the draft, and a slide along it sets the length" {
  set_time_limit(120s)
  (width, height) = each((390, 844), (360, 640), (844, 390))
  tab = open_draft_on_phone(width, height)
  before = scrolled_by(tab)
  tab.finger_down("Beats in the bar", along_slider(tab, 6), 12.0)
  tab.finger_move("Beats in the bar", along_slider(tab, 6), -88.0)
  tab.finger_up()
  expect scrolled_by(tab) > before
  expect_draft(tab, "x...x...x.........")
  tab.reload()
  tab.click("Studio")
  expect_draft(tab, "x...x...x.........")
  wait_to_settle()
  tab.finger_down("Beats in the bar", along_slider(tab, 18), 12.0)
  tab.finger_move("Beats in the bar", along_slider(tab, 8), 12.0)
  tab.finger_up()
  expect_draft(tab, "x...x...")
}

type Takeover = swipe_up | swipe_down | swipe_aslant | interruption

test "a touch that the browser takes over changes nothing, and the slider works after it" {
  set_time_limit(120s)
  tab = open_draft_on_phone(390, 844)
  save = saved(tab)
  takeover = each(Takeover.all)

  // The finger lands below the thumb's length, on it, and above it.
  for beats in [4, 18, 30] {
    x = along_slider(tab, beats)
    tab.finger_down("Beats in the bar", x, 12.0)
    match takeover {
      :swipe_up => tab.finger_move("Beats in the bar", x, -28.0)
      :swipe_down => tab.finger_move("Beats in the bar", x, 112.0)
      :swipe_aslant => tab.finger_move("Beats in the bar", x + 16.0, -28.0)
      :interruption => tab.cancel_touch()
    }

    if takeover != :interruption { tab.finger_up() }
    wait_to_settle()
    expect_draft(tab, "x...x...x.........")
    expect saved(tab) == save
  }

  tab.press_in("Beats in the bar", "left")
  expect_draft(tab, "x...x...x........")
  tab.tap("Beats in the bar")
  expect_draft(tab, "x...x...x...........")
}

test "neither editing the draft nor a key in the studio is a move" {
  tab = open_tab("/")
  go_to(tab, 3)
  knock(tab, [1])
  make_up(tab, 8, [1, 5])
  expect tab.texts(css("nav [aria-current=true]")) == ["Studio make up a figure"]
  tab.click(css("h1"))
  for key in ["right", "enter", "space", "h", "z", "r", "n"] { tab.press(key) }
  tab.reload()
  expect heading(tab) == "Mr. Finch Floor 3" and bar(tab) == "A...AA......"
}

test "going to the studio is leaving the flat" {
  tab = open_tab("/")
  knock(tab, [1, 3, 5])
  tab.click("Studio")
  go_to(tab, 1)
  expect bar(tab) == "......" and tab.is_focused(css(".stage"))
  knock(tab, [2])
  tab.click("Studio")
  go_to(tab, 1)
  expect bar(tab) == ".AA..."
}

test "two tabs share the draft, and editing it loses nothing that the other has saved" {
  (first, second) = (open_tab("/"), open_tab("/"))
  make_up(first, 8, [1, 5])
  knock(second, [2])
  switch_taps(first, [2])
  second.reload()
  expect bar(second) == ".AA..."
  second.click("Studio")
  expect draft_shown(second) == "xx..x..."
}

test "editing the draft sets a damaged save aside, and the line about it stays" {
  damaged = `{"lodgers_met":4,"finishes":"oops","draft":{"beats":6,"taps":[0,3]}}`
  tab = open_on(damaged)
  tab.click("Studio")
  switch_taps(tab, [2])
  expect draft_shown(tab) == "xx.x.." and tells_of_loss(tab)
  tab.reload()
  expect tab.texts(css(".attic small")) == ["4 lodgers met"] and tells_of_loss(tab)
  expect set_aside(tab) == damaged
}

test "How to play mentions the studio, and hands the focus back to it" {
  tab = open_tab("/")
  tab.click("Studio")
  tab.click("How to play")
  expect tab.has_text(css("dialog"), "In the studio, below floor 1")
  tab.press("escape")
  expect tab.is_focused(css("main h2"))
}
