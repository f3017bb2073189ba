// The progress that's in the browser's storage, and every change that's made to it.
import storage
import ./drafts { Draft }
import ./guests { Guest }
import ./play { Play }
import ./progress { Progress }
import ./saves { read_whole, salvage }

// Both slots read the same text, and only the first writes it. It refuses a save with any damage,
// because a slot sets aside what it can't read before writing over it. The second has what's left.
live saved = storage.slot("progress", Progress(), from_text: read_whole)
live salvaged = storage.slot("progress", Progress(), from_text: text => some(salvage(text)))
live is_damaged = @saved.is_unreadable and @saved.found is none
pub live progress = if @is_damaged { @salvaged.value } else { @saved.value }

pub fn welcome(guest: Guest) { save(it => it.welcome(guest)) }
pub fn remove_guest(guest: Guest) { save(it => it.remove_guest(guest)) }

pub fn set_draft(draft: Draft) {
  if draft != @progress.draft { save(it => it.set_draft(draft)) }
}

// This replaces the flat's kept round, which may be another tab's. So it isn't called for a press
// that's refused, or that has nothing to do.
pub fn save_move(played: Play) { save(it => add_move(edit it, played)) }

// A knock also ends the line about a damaged save, but not for damage that's only now being found.
pub fn save_knock(played: Play) {
  was_told = @progress.has_loss
  save(it => {
    add_move(edit it, played)
    if was_told { it.dismiss_loss() }
  })
}

fn add_move(edit progress: Progress, played: Play) {
  progress.record(played)
  progress.keep(played)
}

fn save(make_change: pure fn(edit Progress)) {
  @saved.read_again()
  if @is_damaged {
    @salvaged.read_again()
    @saved.set(@salvaged.value)
  }

  @saved.change(make_change)
}
