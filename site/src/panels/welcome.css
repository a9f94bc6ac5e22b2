.welcome {
  position: absolute;
  inset: auto var(--margin) max(var(--margin), 25dvh - 10rem);
  display: grid;
  grid-template-columns: 5fr 6fr;
  gap: 1rem 2rem;
  align-items: center;
  max-width: 58rem;
  max-height: calc(100% - 2 * var(--margin));
  margin-inline: auto;
  padding: 1.25rem 1.75rem;
  overflow-y: auto;
}

h1 { font-size: clamp(2rem, 5vw, 3.4rem); line-height: 1.1; color: var(--red); }
p { font-size: 1rem; color: inherit; }

ul { display: grid; gap: 0.5rem; margin: 0; padding: 0; }
li { display: flex; align-items: center; gap: 0.7rem; margin: 0; line-height: 1.3; }
.symbol { flex: none; width: 1.5rem; height: 1.5rem; color: var(--jade); }

.choices { grid-column: 1 / -1; display: grid; grid-template-columns: repeat(4, 1fr); gap: 0.6rem; }
.choices button { height: auto; min-height: 3rem; white-space: normal; }
.primary { font-size: 1.15rem; font-weight: 700; }

.choice {
  flex-direction: column;
  gap: 0;
  padding: 0.4rem 0.4rem 0.8rem;
  border: 2px solid var(--paper-shade);
  background: linear-gradient(to right, var(--sky), var(--water)) bottom / 100% 0.5rem no-repeat;
}
.choice[aria-pressed="true"] { border-color: var(--ink); color: var(--ink); background-color: var(--gold); }

@media (max-width: 660px) and (orientation: portrait) {
  .welcome { bottom: var(--margin); grid-template-columns: 1fr; gap: 0.7rem; padding: 0.8rem 1rem; }
  p { font-size: 0.9rem; line-height: 1.3; }
  .choices { grid-template-columns: repeat(auto-fit, minmax(max(4.5rem, 30%), 1fr)); line-height: 1.15; }
  .primary { grid-column: 1 / -1; }
}

/* On the smallest phones, the title would otherwise be scrolled out of sight. */
@media (max-width: 370px) {
  .welcome { gap: 0.5rem; padding: 0.6rem 0.7rem; }
  ul { gap: 0.35rem; font-size: 0.8rem; }
}
