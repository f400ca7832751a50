.curve-chart { --plot-height: clamp(14rem, 33vh, 22rem) }

.wash { fill: color-mix(in srgb, var(--ink) 5%, transparent) }

.line {
  fill: none;
  stroke: var(--ink);
  stroke-width: 3;
}

.needed {
  position: absolute;
  inset-inline: 0;
  border-top: 1px dashed var(--order);
  color: var(--order);
}

.needed span { position: absolute; top: 0; left: 0.4rem }
.low span { top: auto; bottom: 0 }
.room-on-right span { left: auto; right: 0.4rem }
