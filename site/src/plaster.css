.lit {
  fill: #fff;
  fill-opacity: 0.2;
  stroke: var(--cream);
  stroke-width: 2;
}

.needle { fill: var(--cream) }
.cloud { fill: color-mix(in srgb, var(--voice) 60%, white) }
.dust { fill: color-mix(in srgb, var(--voice) 35%, white) }
.crumb { fill: var(--voice) }
