.hump-chart { --plot-height: clamp(7rem, 15vh, 11rem) }

.outline {
  fill: color-mix(in srgb, var(--ink) 9%, transparent);
  stroke: var(--ink);
  stroke-width: 1.5;
}
