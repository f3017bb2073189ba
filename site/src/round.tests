import ./figure { figure_of }

pub fn round_of(beats: Size, score: Str, knocks: [Int]) -> Round {
  var round = Round.of(figure_of(beats, score)) else panic("the figure can't fill its bar")
  for beat in knocks { expect round.knock(beat) == :answered }

  round
}

test "a figure that can't fill its bar has no round" {
  expect Round.of(figure_of(6, "x.x")) is none
}

test "knocks from storage make a round only if they fill the bar" {
  full = round_of(8, "x.x", [7, 0, 3, 4])
  expect Round.filled_by(full.figure, [7, 0, 3, 4]) == full
  wrong: List<List<Int>> = [[], [7, 0, 3], [7, 0, 3, 4, 4], [7, 8, 3, 4], [-1, 0, 3, 4]]
  for knocks in wrong { expect Round.filled_by(full.figure, knocks) is none }
}

test "a full bar is complete, and takes no more knocks" {
  var round = round_of(8, "x.x", [7, 0, 3])
  expect round.status() == :open
  expect round.knock(4) == :answered
  expect round.status() == :complete
  expect round.knock(1) == :stopped
  expect round.hint() is none
}

test "a knock is refused if its answer would land with another, even around the end of the bar" {
  var round = round_of(8, "x.x", [0])
  expect round.clashes(6) == [0]
  expect round.knock(6) == :clash
  expect round.knock(0) == :clash
  expect round.knocks == [0]
}

test "a dead end stops the round until its last knock is taken back" {
  var round = round_of(8, "xx", [0, 3])
  expect round.status() == :dead_end
  expect round.stranded() == [2]
  expect round.knock(5) == :stopped
  round.take_back()
  expect round.knocks == [0] and round.status() == :open
}

test "a dead end may have no stranded beat yet" {
  round = round_of(10, "xx", [0, 5])
  expect round.status() == :dead_end
  expect round.stranded().is_empty()
}

test "taking back from an empty bar does nothing" {
  var round = round_of(6, "xx", [])
  round.take_back()
  expect round.knocks.is_empty()
}

test "each answer comes round again on every lap" (lap: u16) {
  round = round_of(8, "x.x", [7, 0])
  tappers = List.filled_by(8, beat => round.tapper(Size(lap) * 8 + beat))
  expect tappers == [1, 0, 1, none, none, none, none, 0]
}

test "a nudge moves the latest knock around the bar, even onto a beat that it's leaving" {
  var round = round_of(8, "xx", [3, 7])
  expect round.nudge(:later) == :answered
  expect round.knocks == [3, 0] and round.status() == :dead_end
  expect round.nudge(:earlier) == :answered
  expect round.knocks == [3, 7] and round.status() == :open
}

test "a nudge is refused if another answer is in the way, or the bar is empty or full" {
  way = each(Nudge.all)
  var blocked = round_of(8, "x.x", [0, 1])
  expect blocked.nudge(way) == :clash and blocked.knocks == [0, 1]
  var empty = round_of(4, "xx", [])
  expect empty.nudge(way) == :stopped and empty.knocks.is_empty()
  var full = round_of(4, "xx", [0, 2])
  expect full.nudge(way) == :stopped and full.knocks == [0, 2]
}
