.results {
  position: absolute;
  inset: 0;
  display: grid;
  padding: var(--margin);
  overflow-y: auto;
  outline: none;
  background: rgb(25 15 25 / 0.55);
}

.scroll {
  display: grid;
  grid-template-columns: minmax(0, 1fr) 24rem;
  gap: 2rem;
  align-items: center;
  width: min(100%, 66rem, max(100dvh + 23rem, 48rem));
  margin: auto;
  padding: 1.5rem 2rem;
}

h1 { font-size: 2.2rem; color: var(--red); }
.verdict { font-size: 1rem; color: inherit; }

ol {
  display: grid;
  grid: repeat(6, auto) / auto-flow 1fr;
  gap: 0.15rem 0.4rem;
  margin: 0;
  padding: 0;
  counter-reset: place;
}

li { display: flex; align-items: center; gap: 0.3rem; margin: 0; padding: 0.1rem 0.3rem; border-radius: 0.5rem; }
li::before { content: counter(place); counter-increment: place; min-width: 1.1rem; text-align: right; }
.yours { background: var(--gold); }
.time { margin-left: auto; font-size: 0.8rem; font-variant-numeric: tabular-nums; white-space: nowrap; }

.tally { margin: 0; font-weight: 700; }

.birthday { display: grid; grid-template-columns: auto 1fr; align-items: center; gap: 0.4rem 0.75rem; padding: 0.5rem 0.75rem; border-radius: var(--radius); background: var(--paper-shade); }
label { display: flex; align-items: center; gap: 0.5rem; white-space: nowrap; }
input { width: 4.4rem; }
.birthday p { margin: 0; line-height: 1.2; }
.birthday small { grid-column: 1 / -1; line-height: 1.3; color: inherit; }

@media (max-width: 47.5rem) {
  .scroll { grid-template-columns: minmax(0, 1fr); gap: 0.75rem; max-width: 28rem; padding: 0.75rem; --portrait-size: 1.5rem; }
  h1 { font-size: 1.7rem; }
}

@media (max-width: 24.25rem) {
  ol { grid: none; }
}
