.standings {
  position: absolute;
  inset: var(--margin) auto 42% var(--margin);
  display: flex;
  flex-direction: column;
  gap: 1.6rem;
  pointer-events: none;
}

/* This shrinks on a narrow phone, to keep clear of the ox's tail. */
p { display: grid; min-width: 5.25em; margin: 0; padding: 0.35em 0.55em; font-size: min(1em, 3.4vw); text-align: center; }
.place { font: 700 2.17em/1.1 var(--font-heading); color: var(--red); }
.clock { font-variant-numeric: tabular-nums; }

.course {
  position: relative;
  flex: 1;
  width: 0.5rem;
  margin-left: calc(var(--margin) + 1rem);
  border-radius: 1rem;
  background: rgb(255 255 255 / 0.45);
}

/* This is the far shore. */
.course::before {
  content: "";
  position: absolute;
  inset: 100% -1.2rem -0.6rem;
  border: 2px solid var(--ink);
  border-radius: 1rem;
  background: var(--gold);
}

/* Each has its own side of the line, so that neither hides the other when they're level. */
.marker { position: absolute; left: 50%; translate: 0 -70%; --portrait-size: 1.7rem; }
.marker.of-rat { left: auto; right: calc(50% + 1px); border: 2px solid var(--ink); border-radius: 50%; background: var(--gold); }
