// Helpers that ask where things are in the window, and press there.
import test_tabs { BoundingBox, BrowserTab, css }
import ./layout { Point }

pub fn window_of(width: Int, height: Int) -> BoundingBox {
  BoundingBox { x: 0.0, y: 0.0, width: F64(width), height: F64(height) }
}

pub fn stage_box(tab: BrowserTab) -> BoundingBox { tab.bounding_box(css(".stage")) }

// Whether it's between the other's two sides, give or take `slack`. It may be above or below it.
pub fn is_between_sides(inner: BoundingBox, outer: BoundingBox, slack: F64 = 0.0) -> Bool {
  outer.x <= inner.x + slack and inner.x + inner.width <= outer.x + outer.width + slack
}

pub fn is_inside(inner: BoundingBox, outer: BoundingBox) -> Bool {
  is_between_sides(inner, outer)
    and outer.y <= inner.y
    and inner.y + inner.height <= outer.y + outer.height
}

// This fails if nothing matches.
pub fn expect_inside(tab: BrowserTab, selector: Str, outer: BoundingBox) {
  for box in tab.bounding_boxes(css(selector)) { expect is_inside(box, outer) }
}

pub fn scrolls_sideways(tab: BrowserTab) -> Bool { tab.overflows_horizontally(css("html")) }

pub fn scroll(tab: BrowserTab, pixels: F64) { tab.scroll_by(css(".page"), 0.0, pixels) }

pub fn scrolled_by(tab: BrowserTab) -> F64 { -tab.bounding_box(css(".page")).y }

pub fn middle_of(tab: BrowserTab, target: Str) -> Point {
  box = tab.bounding_box(target)
  Point { x: box.x + box.width / 2.0, y: box.y + box.height / 2.0 }
}

pub fn middle_of_beat(tab: BrowserTab, beat: Int) -> Point {
  middle_of(tab, css(".tile[data-beat='{beat}'] .socket"))
}

// The point that's above or below a beat's tile, this far down the picture.
pub fn in_line_with(tab: BrowserTab, beat: Int, down: F64) -> Point {
  Point { x: middle_of_beat(tab, beat).x, y: stage_box(tab).y + down }
}

// A test's steps measure from an element, and not from the window.
fn on_page(tab: BrowserTab, point: Point) -> Point {
  page = tab.bounding_box(css(".page"))
  Point { x: point.x - page.x, y: point.y - page.y }
}

pub fn move_mouse(tab: BrowserTab, to: Point) {
  Point { x, y } = on_page(tab, to)
  tab.point_at(css(".page"), x, y)
}

pub fn put_finger(tab: BrowserTab, at: Point) {
  Point { x, y } = on_page(tab, at)
  tab.finger_down(css(".page"), x, y)
}

pub fn slide_finger(tab: BrowserTab, to: Point) {
  Point { x, y } = on_page(tab, to)
  tab.finger_move(css(".page"), x, y)
}

pub type Pointer = mouse | finger

// Presses a point of the window, whatever is there by now.
pub fn press(tab: BrowserTab, pointer: Pointer, point: Point) {
  if pointer == :finger {
    put_finger(tab, point)
    tab.finger_up()
  } else {
    move_mouse(tab, point)
    tab.pointer_down()
    tab.pointer_up()
  }
}

// The bar, the message, Earlier and Later are all on the first screen, and a finger can hit both.
pub fn expect_room_to_nudge(tab: BrowserTab, window: BoundingBox) {
  expect_inside(tab, ".socket, .commentary, .nudge", window)
  expect tab.bounding_boxes(css(".nudge")).all(box => box.width >= 44.0 and box.height >= 44.0)
  expect not scrolls_sideways(tab)
}
