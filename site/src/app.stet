import ./game
import ./stage { Stage, focus_stage }
import ./words

view Page() {
  <div class="page dark">
    <h1>"Broom and Tap Shoes"</h1>
    <main>
      <Stage/>
      <p class="commentary is-{game.status.name}" role="status">
        {words.commentary(game.round, game.remark, game.neighbor.name)}
      </p>
      <div class="row" on.click={focus_stage()}>
        <button disabled={game.round.knocks.is_empty()} on.click={game.take_back()}>
          "Take back"
        </button>
        <button disabled={game.round.knocks.is_empty()} on.click={game.start_over()}>
          "Start over"
        </button>
        <button disabled={game.status != :open} on.click={game.ask_for_hint()}>"Hint"</button>
      </div>
    </main>
  </div>
}
