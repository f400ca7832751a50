@import "stet/look";

@palette { color: #0f766e; gray: warm; buttons: ink }

:root {
  --font-heading: "Iowan Old Style", "Palatino Linotype", Palatino, Georgia, "Liberation Serif", serif;
  --radius: 10px;
  --paper: light-dark(#f6f1e7, #171614);
  --sheet: light-dark(#fffdf8, #211f1c);
  --rule: light-dark(#e9e2d3, #38342e);
  --ink: light-dark(#1f3340, #e6edf0);

  /* Each of these means one thing wherever it's seen: a side of the bet, or the order. */
  --first: light-dark(#0f766e, #5ccfbf);
  --second: light-dark(#7a4bb0, #c3a1f0);
  --order: light-dark(#b8480b, #ffa463);
}

html, body {
  background: var(--paper);
  font-variant-numeric: tabular-nums;
}

.panel {
  --background: var(--sheet);
  display: grid;
  grid-template-columns: minmax(0, 1fr);
  align-content: start;
  gap: 0.9rem;
  padding: 1.1rem 1.35rem 1.25rem;
  border: 1px solid var(--rule);
  border-radius: 16px;
  background: var(--sheet);
}

.panel > header {
  display: flex;
  flex-wrap: wrap;
  align-items: center;
  justify-content: space-between;
  gap: 0.5rem 1rem;
}

.panel h2 { font: 700 1.35rem/1.3 var(--font-heading) }
.panel :is(h2, h3, p) { margin: 0 }

.panel h2[data-step]::before {
  content: attr(data-step) / "";
  display: inline-grid;
  place-items: center;
  width: 1.5rem;
  height: 1.5rem;
  margin-right: 0.55rem;
  border-radius: 50%;
  background: var(--ink);
  color: var(--sheet);
  font: 600 0.8rem var(--font-sans);
  vertical-align: 0.15rem;
}

@media (max-width: 40rem) {
  .panel { padding-inline: 0.85rem }
}
