import ./neighbors { floors, living_on }

test "a dancer's feet are on the floor, on the right beat, as each of their taps lands" {
  for floor in floors() {
    figure = living_on(floor).round.figure
    for knock in 0..figure.beats {
      for tap in figure.taps {
        middle = F64((knock + tap) % figure.beats) + 0.5
        step = step_at(figure, knock, middle)
        expect step.position == middle and step.height == 0.0

        // They arrive from the air, and don't appear out of nowhere.
        landing = step_at(figure, knock, middle - 0.01)
        expect landing.height > 0.0 and (landing.position - middle).abs() < 0.1
      }
    }
  }
}

test "a dancer rests between taps" {
  figure = living_on(3).round.figure
  step = step_at(figure, 2, 4.0)
  expect step.position == 2.5 and step.height == 0.0
}
