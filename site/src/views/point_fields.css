.guesses {
  display: grid;
  grid-template-columns: repeat(5, minmax(0, 1fr));
  align-items: start;
  gap: clamp(0.3rem, 1vw, 0.75rem);
}

.guesses label { gap: 0.15rem }
.guesses small { font-size: 0.75rem; line-height: 1.25 }

.guesses input {
  width: 100%;
  min-width: 0;
  padding-inline: clamp(0.25rem, 1vw, 0.7rem);
  font-weight: 600;
}
