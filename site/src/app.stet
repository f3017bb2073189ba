// Broom and Tap Shoes: a silent rhythm game about filling a bar with copies of one figure.
import icons { Icon }
import widgets/dialog
import widgets/shortcuts
import widgets/toasts
import ./billing { Billing }
import ./building { Building }
import ./commentary { Commentary }
import ./controls { Controls }
import ./focus { focus_place }
import ./game
import ./help { Help }
import ./keys
import ./notices { Notices }
import ./sharing { BrowserCopier, Copier }
import ./stage { Stage }
import ./store
import ./studio { Studio }

with Copier = BrowserCopier {}

// Only save writes to storage. What it writes is only tested.
claim never uses Storage.set except [store.save]

// A guest is removed only once the player has agreed.
claim before store.remove_guest(_) { dialog.confirm returned true }

view Page() {
  var listener = shortcuts.Listener()
  var shows_help = false

  // The stage's keys go on working after a click on the background has taken the focus from it.
  fn press_key(event: KeyEvent) {
    if game.is_in_studio { return }
    if event.target_is_self { keys.press_on_stage(event) }
    command = @listener.press(event, controls.commands) else return

    // A key that's held down runs its command only once.
    if not event.repeat { controls.run(command) }
  }

  fn close_help() {
    @shows_help = false
    focus_place()
  }

  <div class="page dark" on.keydown={press_key(event)}>
    <header>
      <h1>"Broom and Tap Shoes"</h1>
      <button class="ghost small" on.click={@shows_help = true}>
        <Icon name={icons.circle_question_mark}/>"How to play"
      </button>
    </header>
    if game.is_in_studio {
      <main><Studio/></main>
    } else {
      <main class="flat">
        <Billing/>
        <div class="scene"><Stage/><Notices class="over"/></div>
        <Commentary/>
        <Controls/>
      </main>
    }
    <Building/>
    if @shows_help { <Help on.close={close_help()}/> }
    <dialog.ConfirmDialog/>
    <toasts.ToastList/>
  </div>
}
