// The line under the stage that says how the round is going, and leads on once it's over.
import icons { Icon }
import ./game
import ./going
import ./store
import ./words

pub view Commentary() {
  <div
    class="commentary is-{game.status.name}"
    class.clash={game.remark is some(:clash(_) | :no_room(_))}
  >
    <p role="status">
      {words.commentary(game.round, game.remark, game.neighbor.name)}
      if game.status == :complete {
        {words.praise(game.flat, game.is_flawless, store.progress)}
      }
    </p>
    if game.status == :complete {
      <button class="primary" on.click={going.onward(:button)}>
        match game.next_flat {
          some(:floor(floor)) => "On to floor {floor}"
          some(_) => "Meet a lodger"
          none => "Back to the studio"
        }
        <Icon name={icons.arrow_right}/>
      </button>
    }
  </div>
}
