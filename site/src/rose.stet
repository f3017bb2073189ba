// A finished bar as a ceiling rose, with a petal for each beat and a loop for each answer. It's
// drawn around the origin.
import ./ring { loop_through, petal_on }
import ./round { Round }

pub const ring_radius = 100.0

pub view Rose(round: Round, lit_beat: Size? = none) {
  live beats = round.figure.beats
  live lit_voice = if lit_beat is some(beat) { round.tapper(beat) } else { none }

  <g class="rose">
    for beat in 0..@beats {
      voice = round.tapper(beat) else continue
      <path
        class="petal voice-{voice}"
        class.lit={lit_beat == beat}
        data-beat={beat + 1}
        d={petal_on(beat, @beats, ring_radius)}
      />
    }
    <circle class="disc" r={ring_radius}/>
    for voice, knock in round.knocks key voice {
      <path
        class="loop voice-{voice}"
        class.lit={@lit_voice == voice}
        d={loop_through(round.figure.answer(knock), @beats, ring_radius)}
      />
    }
  </g>
}
