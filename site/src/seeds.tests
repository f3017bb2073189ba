test "a seed is refused if any one way of stretching it can't be played" {
  expect try_every_way(8, [0], [[1, 2]])
  expect not try_every_way(6, [0], [[1, 2]])
  expect not try_every_way(8, [0], [[1, 9]])
  expect not try_every_way(8, [0], [[]])
}
