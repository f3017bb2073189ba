// What the game says about a round. Beats are counted from 1 here, as they are on the screen.
import ./drafts { Draft, Verdict, fewest_knocks, most_knocks }
import ./figure { Figure }
import ./flats { Flat }
import ./play { Remark }
import ./progress { Progress }
import ./round { Round }

const no_room = "No room to nudge it there."

pub fn commentary(round: Round, remark: Remark?, name: Str) -> Text {
  match (round.status(), remark) {
    (:complete, _) => "Every beat, once. The whole building is dancing!"
    (:dead_end, some(:no_room(_))) => "{no_room} {dead_end_called(round)}"
    (:dead_end, _) => dead_end_called(round)
    (:open, some(:no_room(_))) => no_room
    (:open, some(:clash(knock))) => clash_reason(round, knock)
    (:open, some(:hint(beat))) => "{name} whispers: try beat {beat + 1}."
    (:open, none) if round.knocks.is_empty() =>
      "Knock on any beat, and {name} answers. Fill every beat exactly once."
    (:open, none) => tally(round)
  }
}

// What's added to the commentary once the bar is full.
pub fn praise(flat: Flat, is_flawless: Bool, progress: Progress) -> Text {
  if flat is :attic(_) { return "" }
  star = if is_flawless { " That earns a star." } else { "" }
  if flat is :guest(_) { return star }
  if progress.flat_after(0) is :attic(_) { "{star} Every window is lit." } else { star }
}

fn tally(round: Round) -> Text {
  to_go = round.knocks_to_go().with_noun("knock", "knocks")
  "{round.beats_filled()} of {round.figure.beats} beats filled. {to_go} to go."
}

fn clash_reason(round: Round, knock: Int) -> Text {
  if round.knocks.has(knock) { return "You've already knocked on beat {knock + 1}." }
  "Two dancers would land together on {beats_named(round.clashes(knock))}. Try another beat."
}

fn dead_end_called(round: Round) -> Text {
  "Dead end: {dead_end_reason(round)}. Take back the last knock."
}

fn dead_end_reason(round: Round) -> Text {
  stranded = round.stranded()
  match stranded.size {
    0 => "more answers would fit, but every way of going on leaves a gap"
    1..=3 => "no answer can reach {beats_named(stranded)} now"
    else => "no answer can reach the {stranded.size} marked beats now"
  }
}

fn beats_named(beats: [Int]) -> Text {
  numbers = beats.sorted().map(beat => "{beat + 1}")
  last = numbers.size - 1
  if last == 0 { return "beat {numbers[0]}" }
  "beats {numbers[..last].join(", ")} and {numbers[last]}"
}

// What a knock on this beat would do, for someone who can't see the stage.
pub fn aim_described(round: Round, beat: Int) -> Text {
  clashes = round.clashes(beat)
  outlook: Text = match round.status() {
    :complete => "the bar is full"
    :dead_end => "dead end"
    :open if round.knocks.has(beat) => "already knocked"
    :open if clashes.is_empty() => "would fill {beats_named(round.figure.answer(beat))}"
    :open => "would clash on {beats_named(clashes)}"
  }

  "Beat {beat + 1}, {outlook}"
}

pub fn figure_described(figure: Figure) -> Text {
  "A knock on beat 1 is answered on {beats_named(figure.answer(0))}"
}

pub fn figure_spelled(figure: Figure) -> Text {
  "taps on {beats_named(figure.answer(0))} of {figure.beats}"
}

// What a label adds about a floor or a guest.
pub fn standing(is_finished: Bool, has_star: Bool) -> Str {
  if has_star { ", starred" } else if is_finished { ", finished" } else { "" }
}

pub fn verdict_described(draft: Draft, verdict: Verdict) -> Text {
  match verdict {
    :lone_tap => "Add another tap."
    :uneven => "{draft.taps.size} taps can't share {draft.beats} beats evenly."
    :out_of_range(knocks) => "That would take {knocks.with_noun("knock", "knocks")}. It must take {fewest_knocks} to {most_knocks}."
    :unfillable => "No knocks can fill this bar."
    :playable(knocks) => "This fills its bar in {knocks} knocks."
  }
}

expect beats_named([4]) == "beat 5"
expect beats_named([7, 0]) == "beats 1 and 8"
expect beats_named([0, 1, 2]) == "beats 1, 2 and 3"
