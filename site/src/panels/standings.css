.standings {
  position: absolute;
  inset: var(--margin) auto 42% var(--margin);
  display: flex;
  flex-direction: column;
  gap: calc(1.6 * var(--unit));
  font-size: calc(var(--text) * var(--unit));
  pointer-events: none;
}

/* This shrinks on a narrow phone, to keep clear of the ox's tail. */
p { display: grid; min-width: 5.25em; margin: 0; padding: 0.35em 0.55em; font-size: min(1em, 3.4vw); text-align: center; }
.place { font: 700 2.17em/1.1 var(--font-heading); color: var(--red); }
.clock { font-variant-numeric: tabular-nums; }

.course {
  position: relative;
  flex: 1;
  width: calc(0.5 * var(--unit));
  margin-left: calc(var(--margin) + var(--unit));
  border-radius: var(--unit);
  background: rgb(255 255 255 / 0.45);
}

/* This is the far shore. */
.course::before {
  content: "";
  position: absolute;
  inset: 100% calc(-1.2 * var(--unit)) calc(-0.6 * var(--unit));
  border: 2px solid var(--ink);
  border-radius: var(--unit);
  background: var(--gold);
}

/* Each has its own side of the line, so that neither hides the other when they're level. */
.marker { position: absolute; left: 50%; translate: 0 -70%; --portrait-size: calc(1.7 * var(--unit)); }
.marker.of-rat { left: auto; right: calc(50% + 1px); border: 2px solid var(--ink); border-radius: 50%; background: var(--gold); }

@media (forced-colors: active) {
  .course { background: white; }
}
