.costs {
  display: grid;
  grid-template-columns: repeat(2, minmax(0, 1fr));
  align-items: start;
  gap: 0.75rem;
}

.on-hand, .on-hand :global(label) { display: flex; flex-flow: row wrap; align-items: center }
.on-hand { gap: 0.15rem 0.75rem }
.on-hand :global(input) { width: 6rem; margin-left: 0.5rem }
small { color: var(--muted-foreground); font-size: 0.75rem }

.verdict {
  display: flex;
  flex-wrap: wrap;
  align-items: center;
  gap: 0.25rem 1.1rem;
  padding: 0.75rem 1rem;
  border-radius: var(--radius);
  background: color-mix(in srgb, var(--order) 11%, transparent);
}

.order {
  color: var(--order);
  font-weight: 600;
  line-height: 1.2;
}

.order strong {
  display: block;
  font: 700 3.25rem/1 var(--font-heading);
  font-variant-numeric: lining-nums;
}

.reason { flex: 1 1 11rem; line-height: 1.4 }

.outcome { display: block; margin: 0 }

.outcome div {
  display: flex;
  justify-content: space-between;
  gap: 1rem;
  padding-block: 0.35rem;
}

.outcome div + div { border-top: 1px dotted var(--input) }
dt { color: var(--muted-foreground); font-weight: 400 }
dd { margin: 0; font-weight: 600 }
