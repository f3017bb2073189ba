h3 {
  margin: 0 0 8px;
  font: 700 1.25rem var(--font-heading);
}

p {
  margin: 0;
  color: var(--dim);
}

ul {
  display: grid;
  gap: 6px;
  margin: 0;
  padding: 0;
  list-style: none;
}

/* Remove goes below a guest that has no room for it. */
li {
  display: flex;
  flex-wrap: wrap;
  align-items: center;
  justify-content: end;
  margin: 0;
  border-radius: var(--radius);
  background: var(--panel);
}

.entry {
  flex: 1 14rem;
  display: flex;
  gap: 12px;
  align-items: center;
  min-width: 0;
  min-height: 60px;
  padding: 6px 12px;
  border-radius: var(--radius);
  color: var(--cream);
  text-align: start;
  white-space: normal;
}

.entry:hover { background: var(--raised) }

.likeness {
  width: 34px;
  background: var(--open-window);
}

.about { flex: 1 }
.about .mark { margin-inline-start: 10px }

small {
  display: block;
  color: var(--dim);
}

.keepsake { width: 48px }

.remove {
  flex: none;
  min-height: 44px;
  margin-inline-end: 6px;
  padding-inline: 10px;
  color: var(--dim);
}

section { outline: none }
