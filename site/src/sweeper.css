.sweeper { --voice: #a9c4f5 }
.aim {
  fill: var(--cream);
  font-size: 16px;
  font-weight: 700;
  text-anchor: middle;
}

.straw { fill: #e9c46a }

.handle, .binding, .impact {
  fill: none;
  stroke-linecap: round;
}

.handle {
  stroke: #d99a5b;
  stroke-width: 5;
}

.binding {
  stroke: #a5622f;
  stroke-width: 1.8;
}

.impact {
  stroke: var(--cream);
  stroke-width: 3;
  opacity: 0;
}

@media (prefers-reduced-motion: no-preference) {
  .sweeper { transition: translate 0.1s ease-out }
  .knocking .jumper { animation: jump 0.32s ease-out }
  .knocking .impact { animation: flash 0.4s }
}

@keyframes jump {
  30% { translate: 0 -32px }
}

@keyframes flash {
  25% { opacity: 1 }
}
