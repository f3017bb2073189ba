import ./round { round_of }

test "a dead end with no stranded beat is explained too" {
  expect commentary(round_of(10, "xx", [0, 5]), none, "Pip")
    == "Dead end: more answers would fit, but every way of going on leaves a gap. Take back the last knock."
}
