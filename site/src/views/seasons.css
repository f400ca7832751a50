figure { display: grid; gap: 0.5rem; margin: 0 }
h3 { font: 600 0.875rem/1.5 var(--font-sans) }

.bar, .over { --bar: color-mix(in srgb, var(--ink) 40%, var(--sheet)) }
.short { --bar: color-mix(in srgb, var(--order) 80%, var(--sheet)) }

.seasons { display: flex; height: 7rem }
.season { position: relative; flex: 1; border-radius: 4px }
.season:hover { background: var(--paper) }
.season:focus-visible { outline: 2px solid var(--ink) }

.bar {
  position: absolute;
  inset-inline: 2px;
  min-height: 1px;
  border-radius: 3px;
  background: var(--bar);
}

.key {
  display: flex;
  justify-content: space-between;
  color: var(--muted-foreground);
  font-size: 0.8125rem;
}

.key span::before {
  content: "";
  display: inline-block;
  width: 0.6rem;
  height: 0.6rem;
  margin-right: 0.35rem;
  border-radius: 2px;
  background: var(--bar);
}
