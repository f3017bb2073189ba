// The heading over the stage, which names the neighbor and spells out their figure.
import ./figure { Figure }
import ./game
import ./sharing { CopyLink }
import ./words

pub view Billing() {
  <header>
    <hgroup>
      <h2>
        {game.neighbor.name}
        " "
        <small>
          match game.flat {
            :floor(floor) => "Floor {floor}"
            :attic(visit) => "Lodger {Int(visit) + 1}"
            :guest(_) => "Guest"
          }
        </small>
      </h2>
      <p>{game.neighbor.about}</p>
    </hgroup>
    <Score figure={game.round.figure}/>
    if game.flat is :guest(guest) { <CopyLink guest={guest} class="share"/> }
  </header>
}

view Score(figure: Figure) {
  <figure>
    <div class="score" role="img" aria-label={words.figure_described(figure)}>
      for beat in 0..figure.length() { <span class.tap={figure.taps.has(Size(beat))}></span> }
    </div>
    <figcaption>"{figure.taps.size} taps to each knock, in a bar of {figure.beats}"</figcaption>
  </figure>
}
