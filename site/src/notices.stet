// What the page has to say about the save and the link that it opened on.
import ./game
import ./store

pub view Notices(...div) {
  <div class="notices" ...>
    if store.progress.has_loss {
      <p class="loss" role="alert">"Some saved progress couldn't be read."</p>
    }
    if game.has_bad_link { <p role="alert">"That link's figure can't be played."</p> }
  </div>
}
