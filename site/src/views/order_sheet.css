b { color: var(--order); font-size: 1rem }
