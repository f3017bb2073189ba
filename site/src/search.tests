import ./figure { figure_of }

test "the search finds the knocks that are missing" {
  expect completion(figure_of(6, "xx"), [1]) == some([5, 3])
  expect completion(figure_of(8, "x.x"), [0, 1, 4]) == some([5])
  expect completion(figure_of(6, "xx"), [0, 2, 4]) == some([])
}

test "a lone empty beat can't be filled by two taps" {
  expect completion(figure_of(6, "xx"), [0, 3]) is none
}

test "a dead end is found while there's still room for more knocks" {
  pair = figure_of(8, "xx")
  expect pair.has_room([0, 3], 5)
  expect completion(pair, [0, 3]) is none
}

test "some figures can't fill their bar at all" {
  expect completion(figure_of(6, "xx.x"), []) is none
  expect completion(figure_of(6, "x.x"), []) is none
}

// The plain way to find out, which tries every set of further knocks, each as the bits of a number.
fn can_fill_somehow(beats: Size, taps: [Size], knocks: [Int]) -> Bool {
  for set in 0..(1 << beats) {
    var landed = List.filled(beats, 0)
    for knock in 0..beats {
      times = knocks.count(made => made == knock) + ((set >> knock) & 1)
      for tap in taps { landed[(knock + tap) % beats] += times }
    }

    if landed.all(count => count == 1) { return true }
  }

  false
}

test "the search agrees with trying everything, for every figure in a bar of up to 8" {
  for beats in 1..=8 {
    for set in 0..(1 << (beats - 1)) {
      var taps: List<Size> = [0]
      for tap in 1..beats {
        if ((set >> (tap - 1)) & 1) == 1 { taps.push(tap) }
      }

      steps = Figure.of(beats, taps) else panic("not a figure")
      expect (completion(steps, []) is not none) == can_fill_somehow(beats, taps, [])
      for second in 0..beats {
        if not steps.has_room([0], second) { continue }
        expect (completion(steps, [0, second]) is not none)
          == can_fill_somehow(beats, taps, [0, second])
      }
    }
  }
}
