.petal {
  fill: var(--voice);
  stroke: var(--night);
  stroke-width: 1.5;
  transition: scale 0.6s ease-out;
}

.petal.lit {
  scale: 1.09;
  transition-duration: 0.15s;
}

.molding { fill: var(--cream) }

.boss {
  fill: var(--gold);
  stroke: var(--cream);
  stroke-width: 3;
}

.disc {
  fill: #1b1638;
  stroke: var(--cream);
  stroke-width: 2;
}

.loop {
  fill: var(--voice);
  fill-opacity: 0.07;
  stroke: var(--voice);
  stroke-width: var(--loop-width, 2);
  stroke-linejoin: round;
  transition: fill-opacity 0.3s;
}

.loop.lit { fill-opacity: 0.4 }
