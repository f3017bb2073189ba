.controls {
  display: flex;
  flex-wrap: wrap;
  gap: 8px;
  align-items: center;
}

.controls > button { min-height: 44px }
.controls > :not(.primary, .urged) { background: #2c2650 }
.controls > button:not(.primary, .urged):enabled:hover { background: #3b3468 }
.segmented [aria-pressed=true] { background: var(--night) }
.primary { min-width: 10rem }
.segmented { margin-inline-start: auto }

kbd {
  border-color: #0004;
  background: #0001;
  color: inherit;
}

.urged {
  background: var(--cream);
  color: var(--ink);
}

@media (max-width: 640px) {
  .controls > button {
    flex: 1;
    padding-inline: 8px;
  }

  .controls > .primary {
    flex-basis: 100%;
    min-height: 52px;
  }

  .segmented { margin-inline: auto }
}

.broom { display: none }

/* An upright phone. Quick taps on one button mustn't zoom the page. */
@media (max-width: 640px) and (orientation: portrait) {
  .controls > .broom {
    display: flex;
    flex-basis: 100%;
    gap: 8px;
    background: none;
  }

  .broom button {
    flex: 1;
    min-height: 48px;
    padding-inline: 8px;
    background: #43307a;
    touch-action: manipulation;
  }
}

/* A phone held sideways. */
@media (max-width: 940px) and (max-height: 500px) and (orientation: landscape) {
  .controls > .primary {
    flex-basis: auto;
    min-width: 0;
    min-height: 44px;
  }

  .controls > button { flex: 1 0 auto }
}
