// What the building shows of a floor, and the studio's list of a guest. The caller gives each a
// size.
import ./dancer { Head }
import ./looks { Look }
import ./rose { Rose }
import ./round { Round }

// A head in an arched window.
pub view Portrait(look: Look, ...svg) {
  <svg class="portrait" viewBox="-25 -37 50 58" style.color={look.skin.color} ...>
    <g class="tenant"><Head hat={look.hat}/></g>
  </svg>
}

pub view Star() { <span class="star">" ★"</span> }

pub view SmallRose(round: Round, ...svg) {
  <svg class="small-rose" viewBox="-142 -142 284 284" ...><Rose round={round}/></svg>
}
