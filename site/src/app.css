.page {
  display: grid;
  grid-template-columns: minmax(0, 1fr);
  gap: 0.9rem;
  max-width: 84rem;
  margin-inline: auto;
  padding: 1.1rem clamp(0.5rem, 2vw, 1.75rem) 3rem;
}

.page > header {
  display: flex;
  flex-wrap: wrap;
  align-items: baseline;
  gap: 0.1rem 1.1rem;
}

h1 {
  margin: 0;
  color: var(--ink);
  font-size: clamp(1.7rem, 3vw, 2.1rem);
}

header p {
  margin: 0;
  color: var(--muted-foreground);
}

.workbench, .beside {
  display: grid;
  grid-template-columns: minmax(0, 1fr);
  gap: 0.9rem;
}

.beside { grid-template-columns: repeat(auto-fit, minmax(min(20rem, 100%), 1fr)) }

@media (min-width: 62rem) {
  .workbench { grid-template-columns: minmax(0, 1fr) 28rem }
  .beside { grid-template-rows: auto 1fr }
}
