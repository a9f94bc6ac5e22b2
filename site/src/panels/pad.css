.pad {
  display: grid;
  grid-template: "peach tail leap" 1fr "left horns right" 1fr / 1fr 1fr 1fr;
  gap: 0.5rem;
  width: var(--panel-width, var(--pad-width));
}

.for-peach { grid-area: peach; }
.for-tail { grid-area: tail; }
.for-left_ear { grid-area: left; }
.for-horns { grid-area: horns; }
.for-right_ear { grid-area: right; }
.leap { grid-area: leap; }

button {
  display: flex;
  flex-direction: column;
  gap: 0.15rem;
  height: auto;
  padding: 0.45rem 0.5rem;
  line-height: 1.15;
  --gauge-color: var(--jade);
}
button:active { translate: 0 2px; }
.name { display: flex; align-items: center; gap: 0.25rem; white-space: nowrap; }
.gauge { width: 100%; }
.count { padding: 0 0.4em; border-radius: 1em; color: var(--ink); background: var(--peach); }

.worn { color: var(--red); --gauge-color: var(--red); }
.leap.ready { background: var(--gold); }

/* The look would fade it, and swimmers would show through. */
button:disabled { opacity: 1; color: #6e5e52; border-color: currentColor; background: #d5cbb8; }

/* The smallest phones, on their sides, have a narrower pad. */
@media (max-height: 500px) and (max-width: 660px) and (orientation: landscape) {
  .pad { column-gap: 0.2rem; }
  button { padding-inline: 0.1rem; }
  .gauge { width: 88%; }
}
