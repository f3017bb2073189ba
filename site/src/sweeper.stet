// The player, who carries the broom to wherever it's aimed.
import ./choreography { Pose }
import ./dancer { Dancer }
import ./game
import ./layout { Layout, ground_y }
import ./looks

pub view Sweeper(layout: Layout) {
  // The player stands on whichever side of the broom has more room.
  live facing = if 2 * game.aim < layout.beats { 1.0 } else { -1.0 }

  <g class="sweeper" style.translate="{layout.middle_of(game.aim)}px {ground_y}px">
    // A new key makes a new element, which plays the animation again.
    <g key={game.swings} class.knocking={game.swings > 0} transform="scale({@facing} 1)">
      <g class="jumper">
        <Broom/>
        <g transform="translate(35 0) scale(-1.05 1.05)">
          <Dancer look={looks.player} pose={Pose { cheer: 0.75 }}/>
        </g>
      </g>
      <path class="impact" d="M-12 -186l-16 6M12 -186l16 6M-9 -178l-11 14M9 -178l11 14"/>
    </g>
    <text class="aim" x={18.0 * @facing} y="-146">"{game.aim + 1}"</text>
  </g>
}

view Broom() {
  <path class="handle" d="M0 -160v110"/>
  <path class="straw" d="M-6 -54h12q9 16 11 38h-34q2 -22 11 -38z"/>
  <path class="binding" d="M-8 -47h16M-6 -36l-3 19M0 -36v19M6 -36l3 19"/>
}
