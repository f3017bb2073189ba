.trail {
  fill: none;
  stroke: var(--voice);
  stroke-width: 2;
  stroke-linecap: round;
  opacity: 0.6;
}

.planned .trail {
  stroke-width: 3;
  stroke-dasharray: 0.1 7;
  opacity: 1;
}

@media (prefers-reduced-motion: no-preference) {
  .listener { transition: translate 0.4s ease-out }
}
