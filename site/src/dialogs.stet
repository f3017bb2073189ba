// The page's dialogs. Closing one uncovers whatever was under the pointer, so each stirs the page.
import widgets/dialog
import ./settling

pub view Dialog(on.close, children: view(), ...dialog) {
  fn close() {
    settling.stir()
    on.close()
  }

  <dialog.Dialog on.close={close()} ...>
    children()
    <button class="primary" on.click={close()}>"Back to the broom"</button>
  </dialog.Dialog>
}

// Asks before a step that can't be undone.
pub fn confirm(title: Str, detail: Str, accept: Str, decline: Str) -> Bool {
  is_agreed = await dialog.confirm(
    title,
    detail: detail,
    accept: accept,
    decline: decline,
    is_destructive: true,
  )
  settling.stir()
  is_agreed
}
