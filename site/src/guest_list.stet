// The studio's list of guests.
import widgets/dialog
import ./bookmark { Bookmark }
import ./dancer { Head }
import ./game
import ./guests { Guest, dancer_of }
import ./rose { Rose }
import ./settling
import ./studio { play }
import ./words

action ask_to_remove(guest: Guest) {
  skip if running

  is_agreed = await dialog.confirm(
    "Remove {dancer_of(guest).name}?",
    detail: "This forgets the rose, the star and any half-played round of the guest with {words.figure_spelled(guest)}.",
    accept: "Remove",
    decline: "Keep",
    is_destructive: true,
  )

  settling.stir()
  if is_agreed { game.remove_guest(guest) }
}

pub view GuestList() {
  live guests = game.progress.guests.newest_first()

  <section aria-label="Guests" tabindex="-1">
    <h3>"Guests"</h3>
    if @guests.is_empty() {
      <p>"None yet. Play a figure, and a guest comes to dance it."</p>
    }
    <ul class="guests">
      for place, guest in @guests key guest { <Entry guest={guest} place={place}/> }
    </ul>
  </section>
}

view Entry(guest: Guest, place: Int) {
  live dancer = dancer_of(guest)
  live finished = game.progress.guests.finished_round(guest)
  live has_star = game.progress.guests.has_star(guest)
  live is_marked = game.progress.is_half_played(:guest(guest))
  live standing = words.standing(@finished is not none, @has_star)

  <li>
    <button
      class="plain entry"
      aria-label="{@dancer.name}, {words.figure_spelled(guest)}{@standing}"
      aria-describedby={if @is_marked { "guest-{place}-mark" }}
      on.click={play(guest)}
    >
      <svg class="portrait voice-0" viewBox="-25 -37 50 58" style.color={@dancer.look.skin.color}>
        <Head hat={@dancer.look.hat}/>
      </svg>
      <span class="about">
        <strong>
          {@dancer.name} if @has_star { <span class="star">" ★"</span> }
        </strong>
        if @is_marked { <Bookmark id="guest-{place}-mark" class="mark"/> }
        <small>{words.figure_spelled(guest)}</small>
      </span>
      if @finished is some(round) {
        <svg class="keepsake" viewBox="-142 -142 284 284"><Rose round={round}/></svg>
      }
    </button>
    <button class="ghost remove" aria-label="Remove {@dancer.name}" on.click={ask_to_remove(guest)}>
      "Remove"
    </button>
  </li>
}
