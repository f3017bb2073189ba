.skin { fill: currentColor }
.cloth { fill: var(--voice) }
.inked { fill: #191325 }
.white { fill: #fffaf0 }
.cheek { fill: #ff6b6b55 }

.leg, .sleeve, .face, .trim {
  fill: none;
  stroke-linecap: round;
}

.leg {
  stroke: color-mix(in srgb, var(--voice) 65%, #191325);
  stroke-width: 8;
}

.leg.bare {
  stroke: currentColor;
  stroke-width: 5.5;
}

.sleeve {
  stroke: color-mix(in srgb, var(--voice) 88%, #191325);
  stroke-width: 6.5;
}

.face {
  stroke: #191325;
  stroke-width: 2;
}

.trim {
  stroke: #fffaf0;
  stroke-width: 1.6;
}
