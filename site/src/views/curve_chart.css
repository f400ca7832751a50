.curve-chart { --plot-height: clamp(14rem, 30vh, 22rem) }

.wash { fill: color-mix(in srgb, var(--ink) 5%, transparent) }

.line {
  fill: none;
  stroke: var(--ink);
  stroke-width: 3;
}
