.bead circle {
  fill: var(--voice);
  stroke: var(--night);
  stroke-width: 1.5;
}

.bead text {
  font-size: 11px;
  font-weight: 700;
  text-anchor: middle;
  fill: var(--ink);
}

.spotlight {
  fill: var(--voice);
  opacity: 0.3;
}
