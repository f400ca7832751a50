.hump-chart { --plot-height: clamp(7rem, 15vh, 11rem) }

.outline {
  fill: color-mix(in srgb, var(--ink) 9%, transparent);
  stroke: var(--ink);
  stroke-width: 1.5;
}

.shading { overflow: hidden; fill-opacity: 0.45 }
.first { fill: var(--first) }
.second { fill: var(--second) }
