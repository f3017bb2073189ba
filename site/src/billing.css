header {
  display: flex;
  flex-wrap: wrap;
  gap: 8px 24px;
  align-items: end;
  justify-content: space-between;
}

h2 {
  margin: 0;
  font-size: clamp(1.5rem, 2.6vw, 2rem);
  line-height: 1.15;
}

small {
  margin-inline-start: 6px;
  color: var(--gold);
  font: 600 0.75rem var(--font-sans);
  letter-spacing: 0.1em;
  text-transform: uppercase;
  white-space: nowrap;
}

p, figcaption {
  margin: 0;
  color: var(--dim);
  font-size: 0.95rem;
}

figure {
  display: grid;
  gap: 6px;
  margin: 0;
}

hgroup { flex-grow: 1 }

.share {
  flex: none;
  background: var(--button-fill);
}

.share:hover { background: var(--raised) }

.score {
  display: flex;
  gap: 2px;
  align-items: center;
  height: 22px;
}

.score span {
  flex: 0 1 14px;
  aspect-ratio: 1;
  border-radius: 50%;
  background: #6d619a;
  scale: 0.45;
}

.score .tap {
  background: var(--gold);
  scale: 1;
}

@variant narrow {
  header { display: grid }
  header:has(.share) { grid-template-columns: minmax(0, 1fr) auto }
  header:has(.share) hgroup { grid-column: span 2 }
  figure { gap: 0 }
  .score { min-width: 0 }
  p, figcaption { font-size: 0.85rem }
}

@variant sideways {
  header, figure {
    display: flex;
    flex-wrap: nowrap;
    gap: 12px;
    align-items: center;
  }

  hgroup { flex: none }
  h2 { font-size: 1.2rem }
  h2, figcaption { white-space: nowrap }
  figure, .score { min-width: 0 }
  figcaption { font-size: 0.8rem }
  p { display: none }

  .share {
    height: 28px;
    min-height: 0;
    padding-block: 0;
  }

  .score span {
    flex-basis: 10px;
    width: 10px;
    min-width: 0;
  }
}

@variant smallest-sideways {
  figcaption { display: none }
}
