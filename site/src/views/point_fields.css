.guesses {
  display: grid;
  grid-template-columns: repeat(5, minmax(0, 1fr));
  align-items: start;
  gap: clamp(0.3rem, 1vw, 0.75rem);
}

.guesses label { gap: 0.15rem }
.guesses small { font-size: 0.75rem; line-height: 1.25 }

.guesses input {
  width: 100%;
  min-width: 0;
  padding-inline: clamp(0.25rem, 1vw, 0.7rem);
  font-weight: 600;
}

.added-points, .added-point {
  display: flex;
  align-items: center;
  gap: 0.3rem;
}

.added-points {
  flex-wrap: wrap;
  gap: 0.4rem 0.6rem;
  min-height: 2.25rem;
  outline: none;
  font-size: 0.8125rem;
}

.added-point {
  padding: 0.2rem 0.2rem 0.2rem 0.3rem;
  border-radius: var(--radius);
  background: var(--paper);
  white-space: nowrap;
}

.added-point input {
  width: 4rem;
  height: 1.65rem;
  min-height: 0;
  padding: 0 0.2rem;
  border-radius: 6px;
  text-align: center;
}

.added-point .percent { width: 2.3rem }
