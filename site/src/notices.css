.notices {
  display: grid;
  gap: 4px;
  justify-items: center;
}

.notices:not(:has(p)) { display: none }

p {
  margin: 0;
  padding: 4px 14px;
  border-radius: var(--radius);
  background: var(--cream);
  color: var(--ink);
}
