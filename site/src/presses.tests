// Presses that were meant for something else, and land on the picture or the slider.
import test_tabs { BrowserTab, css, open_tab, wait }
import ./measuring { Pointer, middle_of, middle_of_beat, press, scroll, scrolled_by, stage_box }
import ./playing {
  Refusing, bar, broom, draft_shown, go_to, knock, open_phone, said, saved, switch_taps,
  wait_to_settle,
}
import ./sharing { Copier }

with test_tabs

const starred = "Every beat, once. The whole building is dancing! That earns a star."

test "a double click on Play or on a guest's row doesn't knock, and quick clicks then all count" {
  tab = open_tab("/")
  tab.set_frame_rate(4)
  tab.click("Studio")
  switch_taps(tab, [2])
  tab.double_click("Play")
  expect bar(tab) == "............"
  knock(tab, [1])
  tab.click("Studio")
  tab.double_click(css(".guests .entry"))
  expect bar(tab) == "AA.........."
  wait_to_settle()
  for beat in [3, 5, 7, 9, 11] {
    press(tab, :mouse, middle_of_beat(tab, beat))
    wait(100ms)
  }

  expect bar(tab) == "AABBCCDDEEFF" and said(tab) == starred
}

test "a double tap on a floor opens it as it was left" {
  tab = open_phone(390, 844)
  go_to(tab, 6)
  knock(tab, [1])
  go_to(tab, 1)
  scroll(tab, 2000.0)
  wait(1s)
  floor = middle_of(tab, css(".storey[data-floor='6']"))
  press(tab, :finger, floor)
  wait(150ms)
  press(tab, :finger, floor)
  expect bar(tab) == "A...A....A...A.........."
  tab.reload()
  expect bar(tab) == "A...A....A...A.........."
}

test "a double click on Back to the broom only closes the instructions" {
  tab = open_tab("/")
  tab.resize(1920, 1000)
  tab.set_frame_rate(4)
  knock(tab, [5])
  tab.click("How to play")
  wait(1s)
  tab.double_click("Back to the broom")
  expect tab.count(css("dialog")) == 0 and bar(tab) == "....AA"
  knock(tab, [1, 3])
  expect bar(tab) == "BBCCAA" and said(tab) == starred
}

// Call this just as the picture comes to rest, with an empty bar.
fn expect_picture_to_settle(tab: BrowserTab, pointer: Pointer) {
  (empty, save, aim) = (bar(tab), saved(tab), broom(tab))
  for beat in [2, 5, 4] {
    press(tab, pointer, middle_of_beat(tab, beat))
    expect bar(tab) == empty and saved(tab) == save

    // A mouse moves the broom just by passing over the picture.
    if pointer == :finger { expect broom(tab) == aim }
    wait(if beat == 4 { 100ms } else { 200ms })
  }

  press(tab, pointer, middle_of_beat(tab, 3))
  expect bar(tab).starts_with("..A") and saved(tab) != save
}

// Call this just as the studio comes to rest, with the first draft.
fn expect_slider_to_settle(tab: BrowserTab, pointer: Pointer) {
  save = saved(tab)
  for pause in [200ms, 200ms, 100ms] {
    press(tab, pointer, middle_of(tab, "Beats in the bar"))
    expect saved(tab) == save and tab.texts(css(".length strong")) == ["12 beats"]
    expect tab.value("Beats in the bar") == "12"
    wait(pause)
  }

  press(tab, pointer, middle_of(tab, "Beats in the bar"))
  expect draft_shown(tab).size == 20 and saved(tab) != save
}

fn open_with_guest() -> BrowserTab {
  tab = open_tab("/?bar=12&taps=1,2")
  tab.set_frame_rate(4)
  tab.click("Still")
  tab
}

fn click_at_leisure(tab: BrowserTab, targets: [Text]) {
  for target in targets {
    wait(1s)
    tab.click(target)
  }
}

test "however the picture is uncovered, a press knocks only once it has settled"
    with Copier = Refusing {} {
  set_time_limit(120s)
  ways: List<List<Text>> = [
    [],
    ["Floor 2, Mrs. Okafor"],
    ["Floor 2, Mrs. Okafor", "Floor 2, Mrs. Okafor"],
    ["Attic"],
    ["Studio", "Beat 3", "Play"],
    ["Studio", css(".guests .entry")],
    ["How to play", "Back to the broom"],
    ["Copy link", "Back to the broom"],
  ]

  tab = open_with_guest()
  click_at_leisure(tab, each(ways))
  expect_picture_to_settle(tab, each(Pointer.all))
}

test "the way on doesn't knock in the next flat, even with a press that was already down" {
  set_time_limit(120s)
  tab = open_tab("/")
  tab.set_frame_rate(4)
  knock(tab, [1, 3, 5])
  wait(1s)
  if each(true, false) {
    tab.click("On to floor 2")
  } else {
    tab.hover(css(".stage"))
    tab.pointer_down()
    tab.press("n")
    tab.pointer_up()
  }

  expect bar(tab) == "............"
  expect_picture_to_settle(tab, :mouse)
}

test "however the slider is uncovered, a press moves it only once it has settled" {
  set_time_limit(120s)
  ways: List<List<Text>> = [
    ["Studio"],
    ["Studio", "How to play", "Back to the broom"],
    ["Studio", "Remove Esme Paddle", "Keep"],
    ["Studio", "Remove Esme Paddle", css("dialog button", text: "Remove")],
  ]

  tab = open_with_guest()
  click_at_leisure(tab, each(ways))
  expect_slider_to_settle(tab, each(Pointer.all))
}

test "a press that came too soon doesn't knock, however long it's held" {
  tab = open_with_guest()
  tab.finger_down(css(".stage"), 100.0, 100.0)
  wait(1s)
  tab.finger_move(css(".stage"), 300.0, 100.0)
  tab.finger_up()
  expect bar(tab) == "............" and broom(tab) == "1"
}

test "the keys and buttons don't wait for the page to settle" {
  tab = open_with_guest()
  go_to(tab, 1)
  tab.click("Knock now")
  go_to(tab, 1)
  knock(tab, [3])
  expect bar(tab) == "AABB.."
  tab.click("Studio")
  press(tab, each(Pointer.all), middle_of(tab, "Beats in the bar"))
  tab.press_in("Beats in the bar", "home")
  switch_taps(tab, [2])
  expect draft_shown(tab) == "xx.."
}

test "the second tap of a double tap on a floor doesn't press a button that has come under it" {
  tab = open_phone(390, 844)
  scroll(tab, 2000.0)
  wait(1s)
  floor = middle_of(tab, css(".storey[data-floor='3']"))
  press(tab, :finger, floor)
  wait(150ms)
  button = tab.bounding_box("Knock here")
  expect button.y < floor.y < button.y + button.height
  press(tab, :finger, floor)
  expect bar(tab) == "............"
}

// A test's finger leaves no glide behind it, so this scrolls a little in each tenth of a second.
fn glide(tab: BrowserTab, pixels: F64) {
  for _ in 0..8 {
    wait(100ms)
    scroll(tab, pixels / 8.0)
  }
}

test "a touch that stops the gliding page doesn't knock, and one half a second later does" {
  tab = open_phone(390, 844)
  knock(tab, [1])
  save = saved(tab)
  scroll(tab, 2000.0)
  wait(1s)
  glide(tab, stage_box(tab).y + 100.0)
  press(tab, :finger, middle_of_beat(tab, 4))
  expect bar(tab) == "AA...." and saved(tab) == save
  wait_to_settle()
  press(tab, :finger, middle_of_beat(tab, 3))
  expect bar(tab) == "AABB.."
  knock(tab, [5])
  expect said(tab) == starred
}

test "however the page has scrolled, the picture and the slider wait until it has settled" {
  set_time_limit(120s)
  tab = open_phone(390, 844)
  is_in_studio = each(false, true)
  if is_in_studio { tab.click("Studio") }
  wait(1s)
  pointer = each(Pointer.all)
  if pointer == :mouse {
    glide(tab, 64.0)
  } else {
    tab.finger_down(css("main"), 4.0, 200.0)
    tab.finger_move(css("main"), 4.0, 140.0)
    tab.finger_up()
  }

  expect scrolled_by(tab) > 0.0
  if is_in_studio {
    expect_slider_to_settle(tab, pointer)
  } else {
    expect_picture_to_settle(tab, pointer)
  }
}

test "a click that's held while the wheel scrolls the page doesn't knock" {
  tab = open_tab("/")
  tab.resize(1280, 560)
  wait(1s)
  tab.hover(css(".stage"))
  tab.pointer_down()
  tab.scroll_by(css(".stage"), 0.0, 40.0)
  wait(100ms)
  tab.pointer_up()
  expect scrolled_by(tab) > 0.0 and bar(tab) == "......"
}

test "on a page that's scrolled, quick presses all count, whatever the message does" {
  set_time_limit(120s)
  (width, height) = each((320, 568), (844, 390), (1280, 560))
  tab = open_phone(width, height)
  go_to(tab, 2)
  scroll(tab, 80.0)
  wait(1s)

  // The second and the fourth are refused, with messages of other lengths.
  for beat in [1, 11, 2, 2, 5, 6, 9, 10] {
    press(tab, :finger, middle_of_beat(tab, beat))
    wait(100ms)
  }

  expect said(tab) == starred
}
