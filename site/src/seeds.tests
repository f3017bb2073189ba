test "a seed is refused if any one way of stretching it can't be played" {
  expect try_every_way(8, [0], [[1, 2]])
  expect not try_every_way(6, [0], [[1, 2]])
  expect not try_every_way(8, [0], [[1, 9]])
  expect not try_every_way(8, [0], [[]])

  // This figure fills its bar, but with nine answers.
  expect try_every_way(16, [0], [[1]]) and not try_every_way(18, [0], [[1]])
}
