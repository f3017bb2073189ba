// Whether the page has been at rest for long enough that a press is meant for what's under it.
// Stet drops the second half of a double press on a button, but the picture and the slider act on
// the pointer itself, so they have to ask.
import browser

// This outlasts a double click, and leaves a few frames to spare within half a second.
const settling_ms = 450.0

var stirred_at = window.performance.now()

task watch_scrolling {
  // Only a finger or a wheel sets the page gliding. Listening where there's neither would move
  // every test to Chromium, since the simulated browser has no scroll events.
  if not Window.matches_media("(any-pointer: coarse)") {
    await Window.wait_for(["wheel", "touchstart"])
  }

  window.on_scroll(_ => stir())

  // A page that's zoomed in can pan without the window scrolling.
  if window.visual_viewport is some(viewport) { viewport.on_scroll(_ => stir()) }
  await until false
}

// Call this whenever something else may have come under the pointer.
pub fn stir() { @stirred_at = window.performance.now() }

// Whether a press that began at this time found the page at rest, and nothing has stirred it since.
pub fn is_meant(pressed_at: F64) -> Bool { pressed_at >= @stirred_at + settling_ms }
