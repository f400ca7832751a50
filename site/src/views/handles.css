#handles {
  position: absolute;
  inset: 0;
  touch-action: pan-y pinch-zoom;
}

.dragging { cursor: grabbing }

/* The handle is larger than its dot, so that a finger can find it. */
.handle {
  position: absolute;
  display: grid;
  place-items: center;
  width: 2.1rem;
  height: 2.1rem;
  border-radius: 50%;
  translate: -50% 50%;
  cursor: ew-resize;
  touch-action: none;
  transition: background-color 120ms;
}

.handle::before {
  content: "";
  box-sizing: border-box;
  width: 1.2rem;
  height: 1.2rem;
  border: 4px solid var(--ink);
  border-radius: 50%;
  background: var(--sheet);
  box-shadow: 0 1px 4px rgb(0 0 0 / 30%);
}

.handle:hover, .held {
  z-index: 1;
  background: color-mix(in srgb, var(--ink) 16%, transparent);
}

/* A rising curve leaves room above it on the left, and below it on the right. */
.tag {
  position: absolute;
  inset: auto 72% 62% auto;
  padding: 0 0.4rem;
  border-radius: 1rem;
  background: var(--ink);
  color: var(--sheet);
  line-height: 1.5;
  white-space: nowrap;
}

.tag-after .tag { inset: 62% auto auto 72% }

@media (max-width: 40rem) {
  .tag-name { display: none }
}

.grip {
  fill: none;
  stroke: transparent;
  stroke-width: 20;
  cursor: copy;
  pointer-events: stroke;
  transition: stroke 120ms;
}

.grip:hover { stroke: color-mix(in srgb, var(--ink) 9%, transparent) }

.added { cursor: move }

.added::before {
  width: 0.85rem;
  height: 0.85rem;
  border-width: 2.5px;
}

.quiet:not(:hover, :focus-visible, .held) .tag {
  opacity: 0;
  pointer-events: none;
}
