summary .muted { margin-left: 0.3rem; font-weight: 400 }

.terms {
  display: grid;
  grid-template-columns: repeat(auto-fit, minmax(6.5rem, 1fr));
  align-items: end;
  gap: 0.5rem 0.75rem;
  margin-top: 0.5rem;
}
