// A finished bar as a ceiling rose, with a petal for each beat and a loop for each answer. It's
// drawn around the origin.
import ./ring { loop_through, petal_on }
import ./round { Round }

pub const ring_radius = 100.0

pub view Rose(round: Round, lit_beat: Size? = none) {
  live beats = round.figure.beats
  live lit_voice = if lit_beat is some(beat) { round.tapper(beat) } else { none }

  <g class="rose">
    <g transform="rotate({180.0 / F64(@beats)})">
      <Molding beats={@beats} radius={0.96 * ring_radius}/>
    </g>
    for beat in 0..@beats {
      voice = round.tapper(beat) else continue
      <path
        class="petal voice-{voice}"
        class.lit={lit_beat == beat}
        data-beat={beat + 1}
        d={petal_on(beat, @beats, ring_radius)}
      />
    }
    <circle class="disc" r={ring_radius}/>
    for voice, knock in round.knocks key voice {
      <path
        class="loop voice-{voice}"
        class.lit={@lit_voice == voice}
        d={loop_through(round.figure.answer(knock), @beats, ring_radius)}
      />
    }
    <Molding beats={Size(2 * round.knocks.size)} radius={11.0}/>
    <circle class="boss" r="11"/>
  </g>
}

// A ring of plain plaster petals.
view Molding(beats: Size, radius: F64) {
  <path class="molding" d={List.filled_by(beats, beat => petal_on(beat, beats, radius)).join("")}/>
}
