// The mark on a flat or a guest that keeps a half-played round.

// Its button names it by `id`, as a description, so that the button's own label stays the same.
pub view Bookmark(...span) {<span class="bookmark" ...>"half-played"</span>}
