.bets { gap: 0.7rem; min-height: 20rem; outline: none }

.first { --side: var(--first) }
.second { --side: var(--second) }

.aside { color: var(--muted-foreground); font-size: 0.8125rem; line-height: 1.35 }
.news { min-height: 2lh }

.progress { display: flex; gap: 0.25rem }

.progress button {
  display: grid;
  place-items: center;
  width: 1.6rem;
  height: 1.6rem;
  min-height: 0;
  border-radius: 6px;
  background: var(--paper);
  font-size: 0.75rem;
}

.progress [aria-current="true"] { box-shadow: inset 0 0 0 2px var(--ink); font-weight: 700 }
.progress .accepted { background: var(--success-soft); color: var(--success) }

.tickets {
  display: grid;
  grid-template-columns: repeat(2, minmax(0, 1fr));
  gap: 0.75rem;
}

.ticket {
  display: grid;
  grid-template-columns: minmax(0, 1fr);
  place-items: center;
  align-content: space-between;
  min-height: 6.25rem;
  padding: 0.6rem 0.85rem 0.45rem;
  border-radius: 8px;
  background: color-mix(in srgb, var(--side) 16%, var(--sheet));
  color: var(--side);
  text-align: center;
  white-space: normal;
  outline-offset: -3px;
  transition: background-color 120ms, rotate 120ms;

  /* These are the notches in a ticket's sides. */
  mask:
    radial-gradient(circle at 0 calc(100% - 1.85rem), transparent 6px, black 6.5px),
    radial-gradient(circle at 100% calc(100% - 1.85rem), transparent 6px, black 6.5px);
  mask-composite: intersect;
}

.ticket:hover { background: color-mix(in srgb, var(--side) 24%, var(--sheet)); rotate: -1deg }
.ticket.second:hover { rotate: 1deg }
.ticket small { color: var(--foreground); font-size: 0.75rem; line-height: 1.1rem }
.ticket strong { font-size: 1.1rem; line-height: 1.05; text-wrap: balance }

.odds {
  justify-self: stretch;
  padding-top: 0.3rem;
  border-top: 1px dashed color-mix(in srgb, var(--side) 55%, transparent);
}

.settled { margin: 0; padding: 0; color: var(--muted-foreground); list-style: none }
.settled li { margin: 0; padding-block: 0.4rem }
.settled li + li { border-top: 1px dotted var(--input) }
.settled span { color: var(--side); font-weight: 600 }
