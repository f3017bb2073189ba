.slab { fill: #1c162c }
.repeat-sign { fill: var(--dim) }
.socket { fill: #352c50 }

text {
  font-weight: 700;
  text-anchor: middle;
  fill: var(--ink);
}

.count {
  font-weight: 400;
  fill: var(--dim);
}

.filled rect { fill: var(--voice) }

.stranded .socket {
  fill: #5c1f33;
  stroke: var(--alarm);
  stroke-width: 2;
}

.stranded text { fill: var(--cream) }

.free {
  fill: var(--voice);
  fill-opacity: 0.25;
  stroke: var(--voice);
  stroke-width: 2;
  stroke-dasharray: 5 3;
}

.blocked .free {
  fill-opacity: 0;
  stroke: var(--dim);
}

.clash {
  fill: #c22b43;
  stroke: var(--cream);
  stroke-width: 1.5;
}

.cross {
  stroke: var(--cream);
  stroke-width: 2.5;
  stroke-linecap: round;
}

@media (prefers-reduced-motion: no-preference) {
  .filled { animation: land 0.35s cubic-bezier(0.3, 1.6, 0.5, 1) }
}

@keyframes land {
  from { transform: scale(0.3) }
}
