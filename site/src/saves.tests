import ./places { Place, Sample }

const star = `{"floor":1,"knocks":[0,2,4],"has_star":true}`
const finish = `{"floor":3,"knocks":[0,3,6,9],"has_star":false}`
const count = `"lodgers_met":45,`
const lodging = `{"flat":{"attic":0},"knocks":[0],"is_flawless":true}`
const round = `{"flat":{"floor":4},"knocks":[12],"is_flawless":false}`
const latest = `"latest_move":{"floor":4}`
const draft = `"draft":{"beats":16,"taps":[0,1,5]}`

const save = `{"finishes":[`
  + star
  + ","
  + finish
  + "],"
  + count
  + `"rounds":[`
  + lodging
  + ","
  + round
  + "],"
  + latest
  + `,"has_loss":false,`
  + draft
  + "}"

// Every part whose own text is still there has to be read, however the rest has fared.
fn expect_intact_parts(text: Str) {
  progress = read_whole(text) else salvage(text)
  if text.contains(star) { expect progress.has_star(1) }
  if text.contains(finish) { expect progress.finished_round(3) is not none }
  if text.contains(count) { expect progress.lodgers_met == 45 }
  if text.contains(lodging) { expect progress.play_in(:attic(0)).round.knocks == [0] }
  if text.contains(round) { expect progress.play_in(:floor(4)).round.knocks == [12] }
  if text.contains(round) and text.contains(latest) { expect progress.opening() == :floor(4) }
  if text.contains(draft) {
    expect progress.draft.beats == 16 and progress.draft.taps == [0, 1, 5]
  }
}

test "no character that's lost, changed or added costs any part but its own" {
  for at in 0..save.size {
    for junk in ["", "x", "9", "\"", "\\", ",", ":", "[", "]", "\{", "}"] {
      expect_intact_parts(save[..at] + junk + save[at + 1..])
      expect_intact_parts(save[..at] + junk + save[at..])
    }
  }
}

test "a save that's cut short keeps the parts before the cut, and none is half read" {
  for size in 0..save.size {
    text = save[..size]
    expect read_whole(text) is none
    expect_intact_parts(text)
    expect salvage(text).lodgers_met == if text.contains(count) { 45 } else { 0 }
  }
}

test "a sound save is read whole, and salvage finds all of it, however it's spaced" {
  text = each(save, json.pretty(save))
  var salvaged = salvage(text)
  expect salvaged.has_loss
  salvaged.dismiss_loss()
  expect read_whole(text) == salvaged and json.encode(salvaged).starts_with(save[..save.size - 1])
}

test "a part that play couldn't have made is damage, and counts as never saved" {
  part = each(
    // A clash, a knock after a dead end, a dead end with its star, and a beat that's off the bar.
    `{"flat":{"floor":2},"knocks":[0,2],"is_flawless":false}`,
    `{"flat":{"floor":2},"knocks":[0,6,1],"is_flawless":false}`,
    `{"flat":{"floor":2},"knocks":[0,6],"is_flawless":true}`,
    `{"flat":{"floor":2},"knocks":[12],"is_flawless":true}`,
    // Rounds that aren't half-played, and one on no floor.
    `{"flat":{"floor":1},"knocks":[0,2,4],"is_flawless":true}`,
    `{"flat":{"floor":2},"knocks":[],"is_flawless":true}`,
    `{"flat":{"floor":11},"knocks":[0],"is_flawless":true}`,
    // A damaged copy doesn't hide a good one.
    `{"flat":{"floor":4},"knocks":[0,0],"is_flawless":true}`,
    `{"floor":1,"knocks":[0,2],"has_star":true}`,
    `{"floor":2,"knocks":[0,2,4],"has_star":true}`,
    `{"floor":0,"knocks":[0,2,4],"has_star":true}`,
  )

  neighbor = if part.contains("has_star") { finish } else { round }
  text = save.replace(neighbor, neighbor + "," + part)
  expect read_whole(text) is none and salvage(text) == salvage(save)
}

test "a list that's null, or whose name is damaged, isn't taken for an empty one" {
  expect read_whole(`{"finishes":null,"lodgers_met":4}`) is none
  expect read_whole(save.replace("finishes", "finishez")) is none
}

test "whatever play saves is read back whole" (rounds: List<(Place, List<u8>)>) {
  var progress = Progress()
  for (place, beats) in rounds {
    var play = progress.play_in(place.flat())
    for beat in beats {
      // A hinted knock now and then lets some of the bars fill.
      wanted = if beat % 2 == 0 { play.ask_for_hint() } else { none }
      _ = play.knock(wanted else (Int(beat) % play.round.figure.beats))
    }

    progress.record(play)
    progress.keep(play)
  }

  expect read_whole(json.encode(progress)) == progress
}

test "a draft that the studio couldn't have made is damage, and costs only itself" {
  bad = each(
    `{"beats":3,"taps":[0]}`,
    `{"beats":37,"taps":[0]}`,
    `{"beats":8,"taps":[]}`,
    `{"beats":8,"taps":[1]}`,
    `{"beats":8,"taps":[0,8]}`,
    `{"beats":8,"taps":[0,2,2]}`,
    `{"beats":8,"taps":[0,3,2]}`,
    `{"beats":8}`,
    "null",
  )

  text = save.replace(draft, `"draft":` + bad)
  var rest = salvage(save)
  rest.set_draft(first_draft)
  expect read_whole(text) is none and salvage(text) == rest
}

// These guests are the samples `gappy`, `shortest` and `like_floor_3`, from the oldest.
const gappy = `{"listed":{"beats":18,"taps":[0,4,8]}}`
const shortest = `{"listed":{"beats":4,"taps":[0,1]}}`
const like_floor_3 = `{"listed":{"beats":12,"taps":[0,4,5]}}`
const rose = `{"guest":{"beats":4,"taps":[0,1]},"knocks":[2,0],"has_star":true}`
const visit = `{"flat":{"guest":{"beats":18,"taps":[0,4,8]}},"knocks":[0,2],"is_flawless":false}`
const latest_visit = `"latest_move":{"guest":{"beats":18,"taps":[0,4,8]}}`

const guests_save = [
  `{"finishes":[`, star, `],"lodgers_met":0,"rounds":[`, visit, "],", latest_visit,
  `,"has_loss":false,`, draft, `,"guests":{"listings":[`, gappy, ",", shortest, ",", like_floor_3,
  `],"roses":[`, rose, "]}}",
].join("")

fn expect_intact_guests(text: Str) {
  expect_intact_parts(text)
  progress = read_whole(text) else salvage(text)
  listings = [
    (like_floor_3, Sample.like_floor_3),
    (shortest, Sample.shortest),
    (gappy, Sample.gappy),
  ]
  intact = listings.filter(it => text.contains(it.0)).map(it => it.1.guest())
  expect progress.guests.newest_first().filter(guest => intact.has(guest)) == intact
  if text.contains(rose) { expect progress.guests.has_star(Sample.shortest.guest()) }
  if not text.contains(visit) { return }
  flat = Flat.guest(Sample.gappy.guest())
  expect progress.play_in(flat).round.knocks == [0, 2]
  if text.contains(latest_visit) { expect progress.opening() == flat }
}

test "no damage to one place in a save costs another guest, or changes their order" {
  set_time_limit(120s)
  for at in 0..guests_save.size {
    expect_intact_guests(guests_save[..at])
    for junk in ["", "x", "2", "\"", ",", "[", "]", "\{", "}"] {
      expect_intact_guests(guests_save[..at] + junk + guests_save[at + 1..])
      expect_intact_guests(guests_save[..at] + junk + guests_save[at..])
    }
  }
}

test "a save with guests is read whole, and salvage finds all of it, however it's spaced" {
  text = each(guests_save, json.pretty(guests_save))
  var salvaged = salvage(text)
  salvaged.dismiss_loss()
  expect read_whole(text) == salvaged and json.encode(salvaged) == guests_save
}

test "a figure that the studio would refuse is damage, wherever it's saved" {
  figure = each(
    `{"beats":12,"taps":[0,1,3]}`,
    `{"beats":18,"taps":[0,1]}`,
    `{"beats":4,"taps":[0,1,2,3]}`,
    `{"beats":4,"taps":[0]}`,
    `{"beats":2,"taps":[0]}`,
    `{"beats":40,"taps":[0,1,2,3,4]}`,
    `{"beats":8,"taps":[1,5]}`,
    `{"beats":8,"taps":[0,12]}`,
  )

  (neighbor, part) = each(
    (gappy, `{"listed":#}`),
    (rose, `{"guest":#,"knocks":[0,2,4,6,8,10,12,14,16],"has_star":true}`),
    (visit, `{"flat":{"guest":#},"knocks":[0],"is_flawless":true}`),
  )

  text = guests_save.replace(neighbor, neighbor + "," + part.replace("#", figure))
  expect read_whole(text) is none and salvage(text) == salvage(guests_save)
}

test "a guest that's listed twice, or a rose that doesn't fill its bar, is damage" {
  text = each(
    guests_save.replace(like_floor_3, like_floor_3 + "," + gappy),
    guests_save.replace(rose, rose + "," + rose.replace("[2,0]", "[2,1]")),
  )

  expect read_whole(text) is none and salvage(text) == salvage(guests_save)
}

test "a guest whose listing is damaged is listed again, if it has a good rose or round" {
  text = guests_save.replace(`"listed"`, `"lisped"`)
  expect salvage(text).guests.newest_first() == [Sample.gappy.guest(), Sample.shortest.guest()]
}
