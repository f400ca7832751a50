figure { margin: 0; container-type: inline-size }

figcaption {
  display: flex;
  flex-wrap: wrap;
  align-items: baseline;
  justify-content: space-between;
  gap: 0 1rem;
}

h3 { font: 600 0.875rem/1.5 var(--font-sans) }

.plot {
  position: relative;
  height: var(--plot-height);
  margin: 0.8rem 0.75rem 1.5rem 2.9rem;
  color: var(--muted-foreground);
  font-size: 0.75rem;
  user-select: none;
  touch-action: pan-y pinch-zoom;
}

.plot:focus-visible::after {
  content: "← → for other quantities";
  position: absolute;
  inset: auto 0.4rem 0.2rem auto;
}

svg {
  position: absolute;
  inset: 0;
  width: 100%;
  height: 100%;
  overflow: visible;
  pointer-events: none;
}

svg :global(path) {
  vector-effect: non-scaling-stroke;
  stroke-linejoin: round;
}

.tick, .level, .tick span, .level span {
  position: absolute;
  white-space: nowrap;
  pointer-events: none;
}

.tick {
  inset-block: 0;
  border-left: 1px solid color-mix(in srgb, var(--rule) 60%, transparent);
}

.tick span {
  top: calc(100% + 0.5rem);
  translate: -50%;
}

.level {
  inset-inline: 0;
  border-top: 1px solid var(--rule);
}

.level span {
  right: calc(100% + 0.8rem);
  translate: 0 -50%;
}

.reading {
  color: var(--order);
  font-size: 0.8125rem;
}

.probing { color: var(--foreground) }

.stock-line, .probe-line {
  position: absolute;
  inset-block: 0;
  translate: -50%;
  pointer-events: none;
}

.stock-line { border-left: 2px dashed var(--order) }
.probe-line { border-left: 1px solid var(--ink) }

/* A reading that wrapped only now and then would move the chart under the pointer. */
@container (width < 43rem) {
  .reading { width: 100% }
}

@container (width < 26rem) {
  .reading { font-size: 0.75rem }
  .tick:nth-child(even) span { display: none }
}
