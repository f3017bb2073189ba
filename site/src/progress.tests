test "the way leads up, then back to the floors that were skipped, and then to the attic" {
  var progress = Progress()
  expect progress.flat_after(0) == :floor(1)
  for floor in floors() {
    if floor != 3 { progress.record(solved(:floor(floor))) }
  }

  expect progress.flat_after(1) == :floor(3)
  expect progress.flat_after(10) == :floor(3)
  progress.record(solved(:floor(3)))
  progress.record(solved(:attic(0)))
  progress.record(solved(:attic(0)))
  expect progress.flat_after(3) == :attic(1)
}

test "saved knocks that don't fill the bar don't count" {
  wrong: List<List<Int>> = [[], [0, 2], [0, 2, 3], [0, 2, 10], [0, 2, -2], [0, 2, 4, 4]]
  for knocks in wrong {
    expect with_saved(knocks).finished_round(1) is none
    expect not with_saved(knocks).has_star(1)
  }

  expect with_saved([0, 2, 4]).finished_round(1) is not none
  expect with_saved([0, 2, 4]).has_star(1)
}

test "finishing with an earlier lodger doesn't lower the count" {
  var progress = Progress()
  progress.record(solved(:attic(4)))
  progress.record(solved(:attic(1)))
  expect progress.lodgers_met == 5
}

fn with_saved(take knocks: List<Int>) -> Progress {
  Progress { finishes: [Finish { floor: 1, knocks, has_star: true }] }
}

fn solved(flat: Flat) -> Play {
  var play = Play(flat)
  while play.ask_for_hint() is some(beat) { _ = play.knock(beat) }

  play
}
