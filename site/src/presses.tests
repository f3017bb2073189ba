// Presses that were meant for something else, and land on the picture or the slider.
import test_tabs { BrowserTab, css, open_tab, wait }
import ./layout { Point }
import ./playing { bar, go_to, knock, open_phone, said, saved, switch_taps }

with test_tabs

const starred = "Every beat, once. The whole building is dancing! That earns a star."

type Pointer = mouse | finger

fn middle_of(tab: BrowserTab, target: Str) -> Point {
  box = tab.bounding_box(target)
  Point { x: box.x + box.width / 2.0, y: box.y + box.height / 2.0 }
}

fn middle_of_beat(tab: BrowserTab, beat: Int) -> Point {
  middle_of(tab, css(".tile[data-beat='{beat}'] .socket"))
}

// Presses a point of the window, whatever is there by now.
fn press(tab: BrowserTab, pointer: Pointer, point: Point) {
  page = tab.bounding_box(css(".page"))
  if pointer == :finger {
    tab.finger_down(css(".page"), point.x - page.x, point.y - page.y)
    tab.finger_up()
  } else {
    tab.point_at(css(".page"), point.x - page.x, point.y - page.y)
    tab.pointer_down()
    tab.pointer_up()
  }
}

fn scroll(tab: BrowserTab, pixels: F64) { tab.scroll_by(css(".page"), 0.0, pixels) }

test "a double click on Play or on a guest's row doesn't knock, and quick clicks then all count" {
  tab = open_tab("/")
  tab.set_frame_rate(4)
  tab.click("Studio")
  switch_taps(tab, [2])
  tab.double_click("Play")
  expect bar(tab) == "............"
  knock(tab, [1])
  tab.click("Studio")
  tab.double_click(css(".guests .entry"))
  expect bar(tab) == "AA.........."
  wait(500ms)
  for beat in [3, 5, 7, 9, 11] {
    press(tab, :mouse, middle_of_beat(tab, beat))
    wait(100ms)
  }

  expect bar(tab) == "AABBCCDDEEFF" and said(tab) == starred
}

test "a double tap on a floor opens it as it was left" {
  tab = open_phone(390, 844)
  go_to(tab, 6)
  knock(tab, [1])
  go_to(tab, 1)
  scroll(tab, 2000.0)
  wait(1s)
  floor = middle_of(tab, css(".storey[data-floor='6']"))
  press(tab, :finger, floor)
  wait(150ms)
  press(tab, :finger, floor)
  expect bar(tab) == "A...A....A...A.........."
  tab.reload()
  expect bar(tab) == "A...A....A...A.........."
}

test "a double click on Back to the broom only closes the instructions" {
  tab = open_tab("/")
  tab.resize(1920, 1000)
  tab.set_frame_rate(4)
  knock(tab, [5])
  tab.click("How to play")
  wait(1s)
  tab.double_click("Back to the broom")
  expect tab.count(css("dialog")) == 0 and bar(tab) == "....AA"
  knock(tab, [1, 3])
  expect bar(tab) == "BBCCAA" and said(tab) == starred
}
