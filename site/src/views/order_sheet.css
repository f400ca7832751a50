b { color: var(--order) }

.foot, .totals {
  display: flex;
  flex-wrap: wrap;
  align-items: end;
  justify-content: space-between;
  gap: 0.6rem 2rem;
}

.budget { width: 9.5rem }
.totals { margin: 0; text-align: end }

@media (max-width: 40rem) {
  .totals { display: grid; gap: 0.25rem; width: 100%; justify-content: stretch }
  .totals div { display: flex; justify-content: space-between; gap: 1rem }
}

dt { color: var(--muted-foreground); font-weight: 400 }
dd { margin: 0; font-weight: 600 }
p { overflow-wrap: anywhere }
