// The front of the building, with a button for each floor. A finished floor has its light on.
import ./bookmark { Bookmark }
import ./game
import ./going
import ./keepsakes { Portrait, SmallRose, Star }
import ./looks { Look }
import ./neighbors { Floor, floors, living_on }
import ./store
import ./tempo
import ./words

pub view Building() {
  <nav aria-label="Floors">
    <Attic/>
    for floor in floors().reversed() { <Storey floor={floor}/> }
    <StudioDoor/>
  </nav>
}

view StudioDoor() {
  <button
    class="plain street"
    aria-label="Studio"
    aria-current={game.is_in_studio}
    on.click={going.to_studio()}
  >
    "Studio"
    <small>"make up a figure"</small>
  </button>
}

view Attic() {
  live met = store.progress.lodgers_met
  live is_marked = store.progress.is_half_played(store.progress.attic())

  <button
    class="plain attic"
    aria-label="Attic"
    aria-describedby={if @is_marked { "attic-mark" }}
    aria-current={game.flat is :attic(_) and not game.is_in_studio}
    on.click={going.to_flat(game.attic)}
  >
    <span>
      "Attic" if @is_marked { <Bookmark id="attic-mark"/> }
    </span>
    <small>
      if @met == 0 { "endless lodgers" } else { "{Int(@met).with_noun("lodger", "lodgers")} met" }
    </small>
  </button>
}

view Storey(floor: Floor) {
  live neighbor = living_on(floor)
  live finished = store.progress.finished_round(floor)
  live has_star = store.progress.has_star(floor)
  live is_marked = store.progress.is_half_played(:floor(floor))
  live standing = words.standing(@finished is not none, @has_star)

  <button
    class="plain storey"
    class.finished={@finished is not none}
    data-floor={floor}
    aria-label="Floor {floor}, {@neighbor.name}{@standing}"
    aria-describedby={if @is_marked { "floor-{floor}-mark" }}
    aria-current={game.is_at(:floor(floor))}
    on.click={going.to_flat(:floor(floor))}
  >
    <Casement look={@neighbor.look} floor={floor}/>
    <span class="name">
      <small>
        "Floor {floor}" if @has_star { <Star/> }
        if @is_marked { <Bookmark id="floor-{floor}-mark"/> }
      </small>
      {@neighbor.name}
    </span>
    if @finished is some(round) { <SmallRose round={round} class="keepsake"/> }
  </button>
}

view Casement(look: Look, floor: Floor) {
  // During the party, each floor takes one of the answers, and its window keeps time with it.
  live is_tapping = game.status == :complete
    and not game.is_in_studio
    and tempo.is_moving
    and game.round.tapper(tempo.lit_beat) == floor % game.round.knocks.size

  <Portrait look={look} class="casement voice-{floor % 7}" class.tapping={@is_tapping}/>
}
