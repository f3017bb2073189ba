.stage {
  overflow: hidden;
  border-radius: 14px;
  cursor: pointer;
  touch-action: pan-y pinch-zoom;
  scroll-margin-top: 170px;
  user-select: none;
  -webkit-tap-highlight-color: transparent;
}

.stage:focus-visible {
  outline: 2px solid #ffcb5c66;
  outline-offset: 3px;
}

/* The look would dim the stage whenever it takes no knocks, which includes the party. */
.stage[aria-disabled=true] {
  opacity: 1;
  cursor: default;
}

svg {
  display: block;
  width: 100%;
}

@variant narrow {
  .stage {
    margin-inline: -12px;
    border-radius: 0;
  }

  .stage:focus-visible { outline-offset: 0 }
}

/* The headings above, and the message and two rows of buttons below, need 380 pixels. If that leaves
   too little, the rooms are cropped and the party is scaled down. */
@variant upright {
  .stage {
    display: flex;
    flex-direction: column;
    justify-content: center;
    max-height: max(160px, 100svh - 380px);
  }

  svg { flex: none }
  .is-full svg { max-height: inherit }
}

/* A stage that lacks room loses its top and bottom, and never width. The party is scaled down. */
@variant sideways {
  .stage {
    display: flex;
    flex-direction: column;
    justify-content: center;
  }

  .stage:focus-visible { outline-offset: 0 }
  svg { flex: none }

  .is-full svg {
    flex-shrink: 1;
    min-height: 0;
  }
}
