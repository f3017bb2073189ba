test "every lodger has a gappy figure that takes from 4 to 8 knocks" (visit: Int) {
  figure = lodger(visit).round.figure
  expect figure.rests() >= 3
  expect 4 <= figure.beats / figure.taps.size <= 8
  expect figure.beats <= 36
}

test "a visit always brings the same lodger" (visit: u16) { expect lodger(visit) == lodger(visit) }

test "the lodgers seldom repeat a figure" {
  figures = Set.of(List.filled_by(40, visit => lodger(visit).round.figure))
  expect figures.size >= 30
}

test "no two of the first thousand lodgers are the same" {
  met = List.filled_by(1000, lodger).map(it => (it.name, it.look, it.round.figure))
  expect Set.of(met).size == 1000
}
