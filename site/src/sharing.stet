// Copying a guest's link, and opening one.
import browser
import icons { Icon }
import router
import widgets/toasts
import ./dialogs { Dialog }
import ./focus { focus_stage_in_place }
import ./game
import ./guests { Guest }
import ./links { guest_linked, query_for }

// The clipboard is behind a port of the page's own, so that a test can have it refuse.
pub port Copier {
  write(text: Str) within 1m -> copied | refused
}

pub data BrowserCopier {}

pub BrowserCopier is Copier {
  fn write(self, text: Str) -> Copier.write {
    if await Clipboard.write(text) { :copied } else { :refused }
  }
}

task open_link {
  (bar, taps) = (router.query("bar"), router.query("taps"))
  if bar is none and taps is none { return }
  if guest_linked(bar, taps) is some(guest) { game.play_guest(guest) } else { game.refuse_link() }

  // A link acts once, so a reload mustn't find it.
  router.replace(Href.on_this_site(window.location.pathname) else "/")
}

pub view CopyLink(guest: Guest, ...button) {
  var uncopied: Text? = none

  action copy_link() {
    skip if running

    link = "{window.origin}{window.location.pathname}{query_for(guest)}"
    focus_stage_in_place()
    if await Copier.write(link) is :copied {
      toasts.show("Link copied.", duration: 3s)
    } else {
      @uncopied = link
    }
  }

  <button on.click={copy_link()} ...><Icon name={icons.link}/>"Copy link"</button>
  if @uncopied is some(link) {
    <Dialog aria-label="This guest's link" on.close={@uncopied = none}>
      <label>
        "This browser wouldn't copy the link, so here it is."
        <textarea readonly autofocus value={link}></textarea>
      </label>
    </Dialog>
  }
}
