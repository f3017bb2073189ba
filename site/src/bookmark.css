.bookmark {
  margin-inline-start: 3px;
  padding: 0 3px;
  border-radius: 6px;
  background: #4fd6c8;
  color: var(--ink);
  font-size: 0.66rem;
  font-weight: 600;
  line-height: 1.3;
  white-space: nowrap;
}
