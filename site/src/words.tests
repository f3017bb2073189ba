test "a dead end with no stranded beat is explained too" {
  figure = Figure.read(10, "xx") else panic("not a figure")
  var round = Round.of(figure) else panic("the figure can't fill its bar")
  expect round.knock(0) == :answered and round.knock(5) == :answered
  expect commentary(round, none, "Pip")
    == "Dead end: more answers would fit, but every way of going on leaves a gap. Take back the last knock."
}
