// Going from one place to another, and where that leaves the focus and the page.
import test_tabs { css }
import ./playing { heading, knock, open_phone, wait_for_scroll }

with test_tabs

test "N leaves the page scrolled as it was, and the button brings the whole picture back" {
  tab = open_phone(390, 664)
  knock(tab, [1, 3, 5])
  tab.scroll_by(css(".page"), 0.0, 300.0)
  wait_for_scroll()
  expect tab.bounding_box(css(".page")).y == -300.0 and tab.bounding_box(css(".stage")).y < 0.0
  if each(true, false) {
    tab.press("n")
    expect tab.bounding_box(css(".page")).y == -300.0
  } else {
    tab.tap("On to floor 2")
    stage = tab.bounding_box(css(".stage"))
    expect 0.0 <= stage.y and stage.y + stage.height <= 664.0
  }

  expect heading(tab) == "Mrs. Okafor Floor 2" and tab.is_focused(css(".stage"))
}
