// Which kind of screen the page is on, for what a style sheet can't change.

const kinds: Str = embed "../screens.css"

// The media query that screens.css gives this name. The build fails if there's none.
fn query_for(kind: Str) -> Text {
  rest = kinds.cut_text("@custom-variant {kind} (@media ").1 else panic("no screen is {kind}")
  rest.cut_text(");").0
}

const narrow = query_for("narrow")
const sideways = query_for("sideways")

pub var is_narrow = Window.matches_media(narrow)
pub var is_sideways = Window.matches_media(sideways)

task follow_window {
  loop {
    await Window.wait_for(["resize"])
    @is_narrow = Window.matches_media(narrow)
    @is_sideways = Window.matches_media(sideways)
  }
}
