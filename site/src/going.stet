// Going somewhere at the player's wish. The game changes place, and the focus follows.
import ./flats { Flat }
import ./focus { focus_place }
import ./game
import ./guests { Guest }

pub fn to_flat(flat: Flat) {
  game.visit(flat)
  focus_place()
}

pub fn to_studio() {
  game.enter_studio()
  focus_place()
}

pub fn to_guest(guest: Guest) {
  game.play_guest(guest)
  focus_place()
}

pub type Means = button | key

// The way on, from a full bar. Its button goes with the party, so the focus has to move, and that
// scrolls the picture into view. After a key the stage is still there, so the focus and the page
// stay as they are, unless the studio has taken the stage's place.
pub fn onward(by: Means) {
  game.move_on()
  if by == :button or game.is_in_studio { focus_place() }
}
