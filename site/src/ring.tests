test "a fully curled bar lies on the ring" {
  for beat in 0..12 {
    position = F64(beat) + 0.5
    curled = on_strip(position / 12.0 - 0.5, 100.0 * turn, 1.0)
    on_ring = around(position, 12, 100.0)
    expect (curled.x - on_ring.x).abs() < 0.001 and (curled.y - 100.0 - on_ring.y).abs() < 0.001
  }
}

test "an answer's loop visits its beats in order, and comes back to the first" {
  // In a bar of 4, the beats are on the diagonals, starting from the lower left.
  expect loop_through([3, 1], 4, 100.0) == "M70.7 70.7Q-27.2 27.2 -70.7 -70.7Q27.2 -27.2 70.7 70.7"
}
