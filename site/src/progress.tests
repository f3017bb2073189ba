test "the way leads up, then back to the floors that were skipped, and then to the attic" {
  var progress = Progress {}
  expect progress.flat_after(0) == :floor(1)
  for floor in floors() {
    if floor != 3 { progress.record(floor, solution(floor), false) }
  }

  expect progress.flat_after(1) == :floor(3)
  expect progress.flat_after(10) == :floor(3)
  progress.record(3, solution(3), false)
  progress.meet_lodger(0)
  progress.meet_lodger(0)
  expect progress.flat_after(3) == :attic(1)
}

test "saved knocks that don't fill the bar don't count" {
  var progress = Progress {}
  wrong: List<List<Int>> = [[], [0, 2], [0, 2, 3], [0, 2, 10], [0, 2, -2], [0, 2, 4, 4]]
  for knocks in wrong {
    progress.record(1, knocks, false)
    expect progress.finished_round(1) is none
  }

  progress.record(1, [0, 2, 4], false)
  expect progress.finished_round(1) is not none
}

fn solution(floor: Floor) -> List<Int> {
  var round = living_on(floor).round
  while round.hint() is some(beat) { _ = round.knock(beat) }

  round.knocks
}
