.help {
  width: min(40rem, 100vw - 24px);
  max-width: none;
}

p { color: inherit }

@variant wide {
  .keys {
    display: grid;
    grid-template-columns: 1fr 1fr;
    column-gap: 28px;
  }
}

h2 {
  font-size: 1.6rem;
  outline: none;
}

svg {
  display: block;
  width: 300px;
  max-width: 100%;
  margin-inline: auto;
}

text {
  fill: var(--dim);
  font-size: 14px;
  text-anchor: end;
}

rect { fill: var(--empty-beat) }
.tap { fill: var(--voice) }
