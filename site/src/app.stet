import widgets/shortcuts
import ./billing { Billing }
import ./building { Building }
import ./commentary { Commentary }
import ./controls { Controls }
import ./stage { Stage }

view Page() {
  var listener = shortcuts.Listener()

  <div
    class="page dark"
    on.keydown={
      if @listener.press(event, controls.commands) is some(command) { controls.run(command) }
    }
  >
    <h1>"Broom and Tap Shoes"</h1>
    <main>
      <Billing/>
      <Stage/>
      <Commentary/>
      <Controls/>
    </main>
    <Building/>
  </div>
}
