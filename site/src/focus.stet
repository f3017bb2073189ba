// Moving the keyboard's focus to the stage or the studio.
import browser
import ./game

pub const stage_id = "stage"
pub const studio_id = "studio"

// Gives the focus to whichever is showing, and scrolls it into view.
pub fn focus_place() {
  Window.focus(if game.is_in_studio { studio_id } else { stage_id })
}

// This leaves the page where it is, so that a button stays under the finger that pressed it.
pub fn focus_stage_in_place() {
  stage = document.get_element_by_id(stage_id) else panic("the stage is always drawn")
  stage.focus(prevent_scroll: true)
}
