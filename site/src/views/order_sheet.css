b { color: var(--order) }
