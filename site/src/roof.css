.star { fill: #fbf1dcaa }
.tower { fill: #211a44 }
.pane { fill: #ffcb5c55 }
.parapet { fill: #5d3752 }
.deck { fill: #3d2b4d }

.wire {
  fill: none;
  stroke: #8577b3;
  stroke-width: 1.5;
}

.lantern { fill: var(--voice) }

.halo {
  opacity: 0.07;
  transition: opacity 0.25s;
}

.lit .halo { opacity: 0.35 }
