.cost-chart { --plot-height: clamp(6rem, 12vh, 9rem) }

.wash { fill: color-mix(in srgb, var(--order) 10%, transparent) }

.line {
  fill: none;
  stroke: var(--order);
  stroke-width: 2;
}

.lowest {
  position: absolute;
  width: 0.65rem;
  height: 0.65rem;
  border-radius: 50%;
  background: var(--order);
  translate: -50% 50%;
  pointer-events: none;
}

.lowest span {
  position: absolute;
  bottom: 1rem;
  left: 50%;
  padding: 0 0.5rem;
  border-radius: 1rem;
  background: var(--order);
  color: var(--sheet);
  font-weight: 600;
  white-space: nowrap;
  translate: -50%;
}

.near-edge span { translate: -85% }
