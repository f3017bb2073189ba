// What's in view on a phone that's held sideways.
import test_tabs { BoundingBox, BrowserTab, css, wait }
import ./measuring { is_inside, middle_of_beat, press, scrolls_sideways, stage_box, window_of }
import ./playing {
  bar, beats_with, damage_save, follow_hints, go_to, knock, open_phone, open_window, said,
  wait_for_animations, wait_for_scroll, wait_to_settle,
}

with test_tabs

// The stage cuts off what's drawn outside it, so that has to be inside it as well as the window.
fn expect_in_view(tab: BrowserTab, window: BoundingBox, drawn: Str) {
  stage = stage_box(tab)
  for box in tab.bounding_boxes(css(drawn)) {
    expect is_inside(box, stage) and is_inside(box, window)
  }

  for box in tab.bounding_boxes(css(".commentary p, .commentary button, .controls > button")) {
    expect is_inside(box, window) and not box.overlaps(stage)
  }
}

test "a dead end's message and the buttons are on the screen with the bar" {
  (width, height) = each((844, 390), (740, 360))
  (tab, window) = (open_window(width, height), window_of(width, height))
  go_to(tab, 6)
  knock(tab, [1, 4])
  wait_for_animations()
  expect said(tab).starts_with("Dead end")
  expect tab.count(css(".socket")) == 24 and tab.count(css(".controls > button")) == 6
  expect_in_view(tab, window, ".socket")
}

test "in every flat, all that play needs is in view, from the first knock to the way on" {
  set_time_limit(180s)
  (width, height) = each((844, 390), (740, 360), (932, 430), (667, 375), (640, 360))
  (tab, window) = (open_window(width, height), window_of(width, height))
  tab.click("Still")
  for flat in 1..=11 {
    tab.click(css("nav button:nth-of-type({flat})"))
    expect_in_view(tab, window, ".socket")
    score = tab.bounding_box(css(".score"))
    expect is_inside(score, window) and not score.overlaps(tab.bounding_box(css("h2 small")))

    // The bar keeps the width that it has in a taller window: 880 parts of 960, between the
    // margins.
    tiles = tab.bounding_boxes(css(".socket"))
    step = tiles[1].x - tiles[0].x
    expect step * F64(tiles.size) >= (F64(width) - 24.0) * 880.0 / 960.0 - 0.1
    expect tiles[0].width >= 0.85 * step

    // These bring a knock, a clash, a dead end on some floors, and a hint.
    for key in ["enter", "enter", "right", "right", "right", "enter", "r", "h"] {
      tab.press(key)
      if key != "right" { expect_in_view(tab, window, ".socket") }
    }

    follow_hints(tab)
    expect tab.count(css(".commentary button")) == 1
    expect_in_view(tab, window, ".party .petal, .party .disc, .bead")
  }

  tab.press("n")
  expect_in_view(tab, window, ".socket")
  expect not scrolls_sideways(tab)
}

test "a reload opens with it all in view, and a word of lost progress covers none of it" {
  (width, height) = each((844, 390), (740, 360))
  (tab, window) = (open_window(width, height), window_of(width, height))
  go_to(tab, 6)
  knock(tab, [1, 4])
  damage_save(tab, save => save.replace("finishes", "oops"))
  tab.reload()
  expect said(tab).starts_with("Dead end")
  expect_in_view(tab, window, ".socket, .loss")
  expect not tab.bounding_box(css(".loss")).overlaps(tab.bounding_box(css(".slab")))
}

test "choosing a flat brings it all back from part way down the page, and a finger finds its beat" {
  (width, height) = each((844, 390), (740, 360))
  (tab, window) = (open_window(width, height), window_of(width, height))
  tab.scroll_by(css(".stage"), 0.0, each(90.0, 200.0))
  wait_for_scroll()
  expect stage_box(tab).y < 0.0
  tab.tap("Attic")
  expect_in_view(tab, window, ".socket")
  wait_to_settle()
  press(tab, :finger, middle_of_beat(tab, 30))
  expect beats_with(tab, ".puff#") == [2, 11, 15, 30]
}

test "a guest's round and its link are in view too, with the longest figure and the shortest" {
  set_time_limit(120s)
  (width, height) = each((844, 390), (740, 360), (640, 360))
  (tab, window) = (open_window(width, height), window_of(width, height))
  for link in ["/?bar=36&taps=1,2,3,4,5,36", "/?bar=4&taps=1,2"] {
    tab.visit(link)
    tab.click("Still")
    expect_in_view(tab, window, ".socket")
    expect is_inside(tab.bounding_box("Copy link"), window)
    expect not tab.bounding_box("Copy link").overlaps(tab.bounding_box(css("figure")))
    follow_hints(tab)
    expect_in_view(tab, window, ".party .petal, .party .disc, .bead")
    expect not scrolls_sideways(tab)
  }
}

test "a large phone has the bar, the message and the buttons in view, and then the rose" {
  set_time_limit(120s)
  (width, height) = each((956, 440), (998, 368), (1096, 411))
  (tab, window) = (open_phone(width, height), window_of(width, height))
  go_to(tab, 10)
  knock(tab, [11])
  tab.tap("Earlier")
  expect bar(tab) == ".A.......A.....A....A.....A....A...."
  expect_in_view(tab, window, ".socket")
  knock(tab, [1, 13, 22, 25, 34])
  wait(3.5s)
  expect tab.count(css(".commentary button")) == 1
  expect_in_view(tab, window, ".party .petal, .party .disc, .bead")
}

test "however wide and low a phone is, a guest's dead end and its rose are in view" {
  set_time_limit(120s)
  tab = open_phone(844, 390, "/?bar=18&taps=1,5,9")
  tab.press("p")
  knock(tab, [1, 2, 4])
  expect said(tab).starts_with("Dead end")
  for drawn in [".socket", ".party .petal, .party .disc, .bead"] {
    for width in [700, 841, 940, 941, 1100, 1400] {
      for height in [320, 400, 500] {
        tab.resize(width, height)
        expect_in_view(tab, window_of(width, height), drawn)
        expect not scrolls_sideways(tab)
      }
    }

    tab.press("z")
    follow_hints(tab)
  }
}
