import ./places { Place, Sample }

test "the way leads up, then back to the floors that were skipped, and then to the attic" {
  var progress = Progress()
  expect progress.flat_after(0) == :floor(1)
  for floor in floors() {
    if floor != 3 { progress.record(solved(:floor(floor))) }
  }

  expect progress.flat_after(1) == :floor(3)
  expect progress.flat_after(10) == :floor(3)
  progress.record(solved(:floor(3)))
  progress.record(solved(:attic(0)))
  progress.record(solved(:attic(0)))
  expect progress.flat_after(3) == :attic(1)
}

test "saved knocks that don't fill the bar don't count" {
  wrong: List<List<Int>> = [[], [0, 2], [0, 2, 3], [0, 2, 10], [0, 2, -2], [0, 2, 4, 4]]
  for knocks in wrong {
    expect with_saved(knocks).finished_round(1) is none
    expect not with_saved(knocks).has_star(1)
  }

  expect with_saved([0, 2, 4]).finished_round(1) is not none
  expect with_saved([0, 2, 4]).has_star(1)
}

test "finishing with an earlier lodger doesn't lower the count" {
  var progress = Progress()
  progress.record(solved(:attic(4)))
  progress.record(solved(:attic(1)))
  expect progress.lodgers_met == 5
}

fn with_saved(take knocks: List<Int>) -> Progress {
  Progress { finishes: [FloorFinish { floor: 1, knocks, has_star: true }] }
}

fn solved(flat: Flat) -> Play {
  var play = Play(flat)
  while play.ask_for_hint() is some(beat) { _ = play.knock(beat) }

  play
}

test "a real save is read, and can be added to" {
  text = `{"finishes":[{"floor":1,"knocks":[0,2,4],"has_star":true},{"floor":3,"knocks":[0,9,3,6],"has_star":false}],"lodgers_met":4}`
  var progress = json.decode<Progress>(text)
  progress.record(solved(:floor(2)))
  expect floors().filter(floor => progress.finished_round(floor) is not none) == [1, 2, 3]
  expect floors().filter(floor => progress.has_star(floor)) == [1]
  expect progress.flat_after(0) == :floor(4) and progress.lodgers_met == 4
}

data AnySave {
  finishes: List<FloorFinish>,
  lodgers_met: u32,
  rounds: List<(Place, List<Int>, Bool)>,
  latest_move: Place?,
  has_loss: Bool,
  guests: List<Sample>,
}

fn AnySave.progress(self) -> Progress {
  var progress = Progress {
    finishes: @finishes,
    lodgers_met: @lodgers_met,
    rounds: @rounds.map(((place, knocks, is_flawless)) => Kept {
      flat: place.flat(),
      knocks,
      is_flawless,
    }),
    latest_move: @latest_move.map(place => place.flat()),
    has_loss: @has_loss,
  }

  for sample in @guests { progress.welcome(sample.guest()) }

  progress
}

test "whatever was saved before, a finish is there when it's read back" (
  before: AnySave,
  floor: Floor,
) {
  var after = before.progress()
  after.record(solved(:floor(floor)))
  read_back = json.decode<Progress>(json.encode(after))
  expect read_back == after and read_back.finished_round(floor) is not none
}

test "the way on leads to the attic's half-played round" {
  var progress = Progress(), play = Play(:attic(0))
  for floor in floors() { progress.record(solved(:floor(floor))) }
  progress.record(solved(:attic(2)))
  _ = play.knock(0)
  progress.keep(play)
  expect progress.way_on_from(:floor(10)) == :attic(0)
  expect progress.way_on_from(:attic(2)) == :attic(0)
  expect progress.way_on_from(:attic(0)) == :attic(3)
}

test "whatever was saved before, a half-played round is there when it's read back" (
  before: AnySave,
  place: Place,
  beats: List<u8>,
) {
  var after = before.progress(), play = Play(place.flat())
  for beat in beats { _ = play.knock(Int(beat) % play.round.figure.beats) }
  after.keep(play)
  read_back = json.decode<Progress>(json.encode(after))
  expect read_back == after
  if play.is_half_played() {
    expect read_back.play_in(read_back.opening()).round == play.round
  }
}
