.page {
  display: grid;
  grid-template: "title main" auto "building main" 1fr / 232px minmax(0, max(640px, (100dvh - 270px) * 2));
  gap: 6px 32px;
  justify-content: center;
  min-height: 100dvh;
  padding: 16px 28px 0;
}

header {
  grid-area: title;
  display: grid;
  gap: 4px;
  justify-items: center;
}

h1 {
  margin: 0;
  color: var(--gold);
  font-size: 2rem;
  font-style: italic;
  line-height: 1.05;
  text-align: center;
}

main {
  grid-area: main;
  display: grid;
  /* Nothing that's too wide can stretch the bar off the screen. */
  grid-template-columns: minmax(0, 1fr);
  gap: 14px;
  align-content: start;
  padding-bottom: 20px;
}

.flat { align-content: center }
.scene { position: relative }

/* It lies over the scenery, so that nothing moves under the player's finger when it goes. */
.over {
  position: absolute;
  inset: 8px 8px auto;
  pointer-events: none;
}

@variant one-column {
  .page {
    grid-template: "title" auto "main" auto "building" 1fr / minmax(0, 1fr);
    padding: 12px 12px 0;
  }

  header {
    display: flex;
    align-items: center;
    justify-content: space-between;
  }

  h1 {
    font-size: 1.25rem;
    text-align: start;
  }

  main { gap: 10px }
}

/* Play has the first screen to itself, and the stage gives way to fit. */
@variant sideways {
  .page {
    grid-template-areas: "main" "title" "building";
    padding-top: 0;
  }

  .flat {
    display: flex;
    flex-direction: column;
    gap: 5px;
    max-height: 100dvh;
    padding-block: 4px 6px;
  }

  .scene {
    display: flex;
    flex-direction: column;
    min-height: 0;
  }
}
