// The studio's list of guests.
import ./bookmark { Bookmark }
import ./dialogs
import ./going
import ./guests { Guest, dancer_of }
import ./keepsakes { Portrait, SmallRose, Star }
import ./store
import ./words

action ask_to_remove(guest: Guest) {
  skip if running

  is_agreed = await dialogs.confirm(
    "Remove {dancer_of(guest).name}?",
    "This forgets the rose, the star and any half-played round of the guest with {words.figure_spelled(guest)}.",
    accept: "Remove",
    decline: "Keep",
  )

  if is_agreed { store.remove_guest(guest) }
}

pub view GuestList() {
  live guests = store.progress.guests.newest_first()

  <section aria-label="Guests" tabindex="-1">
    <h3>"Guests"</h3>
    if @guests.is_empty() {
      <p>"None yet. Play a figure, and a guest comes to dance it."</p>
    }
    <ul class="guests">
      for place, guest in @guests key guest { <Entry guest={guest} place={place}/> }
    </ul>
  </section>
}

view Entry(guest: Guest, place: Int) {
  live dancer = dancer_of(guest)
  live finished = store.progress.guests.finished_round(guest)
  live has_star = store.progress.guests.has_star(guest)
  live is_marked = store.progress.is_half_played(:guest(guest))
  live standing = words.standing(@finished is not none, @has_star)

  <li>
    <button
      class="plain entry"
      aria-label="{@dancer.name}, {words.figure_spelled(guest)}{@standing}"
      aria-describedby={if @is_marked { "guest-{place}-mark" }}
      on.click={going.to_guest(guest)}
    >
      <Portrait look={@dancer.look} class="likeness voice-0"/>
      <span class="about">
        <strong>
          {@dancer.name} if @has_star { <Star/> }
        </strong>
        if @is_marked { <Bookmark id="guest-{place}-mark" class="mark"/> }
        <small>{words.figure_spelled(guest)}</small>
      </span>
      if @finished is some(round) { <SmallRose round={round} class="keepsake"/> }
    </button>
    <button class="ghost remove" aria-label="Remove {@dancer.name}" on.click={ask_to_remove(guest)}>
      "Remove"
    </button>
  </li>
}
