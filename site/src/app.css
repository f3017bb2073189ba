.page {
  display: grid;
  grid-template: "title main" auto "building main" 1fr / 232px minmax(0, max(640px, (100dvh - 270px) * 2));
  gap: 12px 32px;
  justify-content: center;
  min-height: 100dvh;
  padding: 20px 28px 0;
}

h1 {
  grid-area: title;
  margin: 0;
  color: var(--gold);
  font-size: 2rem;
  font-style: italic;
  line-height: 1.05;
  text-align: center;
}

main {
  grid-area: main;
  display: grid;
  gap: 14px;
  align-content: center;
  padding-bottom: 20px;
}

@media (max-width: 940px) {
  .page {
    grid-template: "title" auto "main" auto "building" 1fr / minmax(0, 1fr);
    padding: 12px 12px 0;
  }

  h1 {
    font-size: 1.25rem;
    text-align: start;
  }

  main { gap: 10px }
}
