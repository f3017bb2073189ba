import widgets/shortcuts
import ./billing { Billing }
import ./building { Building }
import ./controls { Controls }
import ./game
import ./stage { Stage }
import ./words

view Page() {
  var listener = shortcuts.Listener()

  <div
    class="page dark"
    on.keydown={
      if @listener.press(event, controls.commands) is some(command) { controls.run(command) }
    }
  >
    <h1>"Broom and Tap Shoes"</h1>
    <main>
      <Billing/>
      <Stage/>
      <p class="commentary is-{game.status.name}" role="status">
        {words.commentary(game.round, game.remark, game.neighbor.name)}
      </p>
      <Controls/>
    </main>
    <Building/>
  </div>
}
