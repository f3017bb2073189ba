/* The furniture is drawn in shades of the wall, so that it stays behind the dancers. */
.wall { fill: currentColor }
.shade { fill: color-mix(in srgb, currentColor 62%, #120e22) }
.spines, .skirting { fill: color-mix(in srgb, currentColor 84%, white) }
.glow { fill: color-mix(in srgb, currentColor 42%, #ffdf9e) }
.glint { fill: #ffe9c412 }
.night { fill: #191740 }
.moon { fill: #fbf1dc }
.boards { fill: #5a3d4a }
.cat { fill: #b9794c }

.frame {
  fill: none;
  stroke: color-mix(in srgb, currentColor 55%, #120e22);
  stroke-width: 4;
  stroke-linecap: round;
}

.keys {
  stroke: var(--ink);
  stroke-width: 6;
  stroke-dasharray: 4 5 4 5 4 12;
}

.eyelids {
  fill: none;
  stroke: var(--ink);
  stroke-width: 1.4;
}
