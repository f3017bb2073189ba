.studio, section {
  display: grid;
  grid-template-columns: minmax(0, 1fr);
  gap: 14px;
}

.studio { padding-block: 8px }

h2 {
  margin: 0;
  font-size: clamp(1.5rem, 2.6vw, 2rem);
  line-height: 1.15;
  outline: none;
  scroll-margin-top: 100px;
}

p { margin: 0 }
hgroup p { color: var(--dim) }

section {
  padding: 16px;
  border-radius: 14px;
  background: var(--panel);
}

button { touch-action: manipulation }

.length {
  display: flex;
  gap: 10px;
  align-items: center;
  max-width: 34rem;
}

.length strong {
  flex: 0 0 4.4em;
  white-space: nowrap;
}

.length input {
  flex: 1;
  min-width: 0;
}

.length button {
  flex: none;
  width: 44px;
  height: 44px;
}

.length button, .verdict button:not(.primary) { background: var(--raised) }

.beats {
  display: grid;
  grid-template-columns: repeat(12, minmax(0, 1fr));
  gap: 6px;
}

.beats button {
  height: 52px;
  padding: 0;
  border-radius: var(--radius);
  background: var(--empty-beat);
  color: var(--dim);
  text-align: center;
}

.beats button:hover { background: #4f4580 }

.beats button[aria-pressed=true] {
  background: var(--gold);
  color: var(--ink);
  font-weight: 700;
  opacity: 1;
}

.verdict {
  display: flex;
  flex-wrap: wrap;
  gap: 8px 12px;
  align-items: center;
  justify-content: space-between;
  min-height: 52px;
  padding: 4px 4px 4px 16px;
  border-radius: var(--radius);
  background: var(--message);
  font-size: 1.05rem;
}

.verdict button {
  min-height: 44px;
  white-space: normal;
}

.playable { background: var(--inviting) }

@variant narrow {
  section { padding: 12px }
  .beats { grid-template-columns: repeat(6, minmax(0, 1fr)) }
  .beats button { height: 44px }

  .verdict {
    padding: 8px 12px;
    font-size: 0.95rem;
  }
}
