.controls {
  display: flex;
  flex-wrap: wrap;
  gap: 8px;
  align-items: center;
}

/* Quick taps on one button mustn't zoom the page. */
button { touch-action: manipulation }

.controls > button { min-height: 44px }
.controls > :not(.primary, .urged) { background: var(--button-fill) }
.controls > button:not(.primary, .urged):enabled:hover { background: var(--raised) }
.segmented [aria-pressed=true] { background: var(--night) }
.primary { min-width: 10rem }
.segmented { margin-inline-start: auto }

kbd {
  border-color: #0004;
  background: #0001;
  color: inherit;
}

.urged {
  background: var(--cream);
  color: var(--ink);
}

@variant narrow {
  .controls > button {
    flex: 1 25%;
    padding-inline: 8px;
  }

  /* Earlier and Later share its row, so that they push nothing off the screen. */
  .controls > .primary {
    flex-basis: 40%;
    min-width: 0;
  }

  .controls > :is(.primary, .nudge) { min-height: 52px }

  .segmented { margin-inline: auto }
}

.broom { display: none }

@variant upright {
  .controls > .broom {
    display: flex;
    flex-basis: 100%;
    gap: 8px;
    background: none;
  }

  .broom button {
    flex: 1;
    min-height: 48px;
    padding-inline: 8px;
    background: var(--inviting);
    white-space: normal;
  }
}

/* There's room for three buttons to a row only without icons. */
@variant cramped {
  button :global(svg) { display: none }
  .broom button { flex: auto }
}

@variant sideways {
  .controls > .primary {
    flex-basis: auto;
    min-width: 0;
  }

  .controls > :is(.primary, .nudge) { min-height: 44px }
  .controls > button { flex: 1 0 auto }
}

@variant small-sideways {
  .controls { gap: 6px }
  .controls > button { padding-inline: 6px }
  button :global(svg), kbd { display: none }
}
