b { color: var(--order) }

.totals {
  display: flex;
  flex-wrap: wrap;
  justify-content: end;
  gap: 0.5rem 2rem;
  margin: 0;
  text-align: end;
}

dt { color: var(--muted-foreground); font-weight: 400 }
dd { margin: 0; font-weight: 600 }
p { overflow-wrap: anywhere }
