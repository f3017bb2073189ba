// Going from one place to another, and where that leaves the focus and the page.
import test_tabs { css }
import ./measuring { expect_inside, scroll, scrolled_by, stage_box, window_of }
import ./playing { heading, knock, open_phone, wait_for_scroll }

with test_tabs

test "N leaves the page scrolled as it was, and the button brings the whole picture back" {
  tab = open_phone(390, 664)
  knock(tab, [1, 3, 5])
  scroll(tab, 300.0)
  wait_for_scroll()
  expect scrolled_by(tab) == 300.0 and stage_box(tab).y < 0.0
  if each(true, false) {
    tab.press("n")
    expect scrolled_by(tab) == 300.0
  } else {
    tab.tap("On to floor 2")
    expect_inside(tab, ".stage", window_of(390, 664))
  }

  expect heading(tab) == "Mrs. Okafor Floor 2" and tab.is_focused(css(".stage"))
}
