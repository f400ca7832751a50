.cost-chart { --plot-height: clamp(6rem, 12vh, 9rem) }

.wash { fill: color-mix(in srgb, var(--order) 10%, transparent) }

.line, .placeable-line, .placeable-dots {
  fill: none;
  stroke: var(--order);
  stroke-width: 2;
}

.limited .line { stroke-width: 1; stroke-dasharray: 3 3; opacity: 0.6 }
.placeable-line { stroke-width: 3 }
.placeable-dots { stroke-width: 6; stroke-linecap: round }
.key { color: var(--muted-foreground); font-size: 0.75rem }

/* There's room for the longer reading, so that it doesn't move the chart under the pointer. */
.limited :global(.reading) { width: 100% }

@container (width < 43rem) {
  .limited :global(.reading) { min-height: 2lh }
}

.stock-dot {
  position: absolute;
  width: 0.65rem;
  height: 0.65rem;
  border-radius: 50%;
  background: var(--order);
  translate: -50% 50%;
  pointer-events: none;
}

.stock-dot span {
  position: absolute;
  bottom: 1rem;
  left: 50%;
  padding: 0 0.5rem;
  border-radius: 1rem;
  background: var(--order);
  color: var(--sheet);
  font-weight: 600;
  white-space: nowrap;
  translate: -50%;
}

.near-edge span { translate: -85% }
.near-start span { translate: 0 }
.near-top span { top: 1rem; bottom: auto }
