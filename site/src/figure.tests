pub fn figure_of(beats: Size, score: Str) -> Figure {
  Figure.read(beats, score) else panic("not a figure")
}

test "a score is read as taps and rests" {
  shuffle = figure_of(12, "x...xx")
  expect shuffle.taps == [0, 4, 5]
  expect shuffle.length() == 6 and shuffle.rests() == 3
}

test "a figure begins with a tap, and fits in its bar" {
  expect Figure.read(4, "") is none
  expect Figure.read(4, ".x") is none
  expect Figure.read(4, "x...x") is none
  expect Figure.read(0, "x") is none
  expect Figure.of(4, [0, 2, 2]) is none
  expect Figure.of(4, [0, 3, 1]) is none
  expect Figure.read(4, "x..x") is not none
}

test "an answer wraps around the bar" {
  shuffle = figure_of(12, "x...xx")
  expect shuffle.answer(0) == [0, 4, 5]
  expect shuffle.answer(7) == [7, 11, 0]
  expect shuffle.answer(11) == [11, 3, 4]
}

test "there's room for an answer that lands in another's gaps" {
  skip = figure_of(8, "x.x")
  expect skip.has_room([0], 1)
  expect not skip.has_room([0], 0)
  expect not skip.has_room([0], 2)
  expect not skip.has_room([0], 6)
  expect skip.first_gap([0, 1]) == 4
  expect skip.first_gap([0, 1, 4, 5]) is none
}
