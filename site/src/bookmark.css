.bookmark {
  margin-inline-start: 5px;
  padding: 0 4px;
  border-radius: 6px;
  background: #4fd6c8;
  color: var(--ink);
  font-size: 0.68rem;
  font-weight: 600;
  line-height: 1.3;
  white-space: nowrap;
}
