/* The kinds of screen. A style sheet asks for one by its name, as in `@variant sideways { … }`,
   and screens.stet reads `narrow` and `sideways` from here as the page is built. */

/* The stage's full drawing is too small below this width, so it gets one that's half as wide. */
@custom-variant narrow (@media (max-width: 640px));
@custom-variant wide (@media (min-width: 641px));

/* A phone held upright. */
@custom-variant upright {
  @variant narrow { @media (orientation: portrait) { @slot; } }
}

/* There's little width for the size of the text. That's 352 pixels, unless the text is enlarged. */
@custom-variant cramped (@media (max-width: 22em));

/* The floors go below the stage. Beside them, at 940 pixels, it would be down to 620. The second
   half takes in every phone that's `sideways`, so keep the two in step. */
@custom-variant one-column {
  @media (max-width: 940px), (max-height: 500px) and (pointer: coarse) { @slot; }
}

/* A phone held sideways. A low window with a mouse counts only once it's down to one column. */
@custom-variant sideways (@media (max-height: 500px) and (orientation: landscape) and ((max-width: 940px) or (pointer: coarse)));

/* One row no longer holds all the buttons with their icons. */
@custom-variant small-sideways {
  @variant sideways { @media (max-width: 840px) { @slot; } }
}

/* One line no longer holds the heading, the longest figure and its caption. */
@custom-variant smallest-sideways {
  @variant sideways { @media (max-width: 700px) { @slot; } }
}
