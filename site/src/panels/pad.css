.pad {
  display: grid;
  grid-template: "peach tail leap" 1fr "left horns right" 1fr / 1fr 1fr 1fr;
  gap: calc(0.5 * var(--unit));
  width: var(--panel-width, var(--pad-width));
}

.for-peach { grid-area: peach; }
.for-tail { grid-area: tail; }
.for-left_ear { grid-area: left; }
.for-horns { grid-area: horns; }
.for-right_ear { grid-area: right; }
.leap { grid-area: leap; }

button {
  display: flex;
  flex-direction: column;
  gap: calc(0.15 * var(--unit));
  height: auto;
  min-height: 0;
  padding: calc(0.45 * var(--unit)) calc(0.5 * var(--unit));
  font-size: calc(var(--text) * var(--unit));
  line-height: 1.15;
  --gauge-color: var(--jade);
}
button:active { translate: 0 2px; }
.name { display: flex; align-items: center; gap: calc(0.25 * var(--unit)); white-space: nowrap; }
small { font-size: calc(var(--small-text) * var(--unit)); }
.gauge { width: 100%; }
.count { padding: 0 0.4em; border-radius: 1em; color: var(--ink); background: var(--peach); }

.worn { color: var(--red); --gauge-color: var(--red); }
.leap.ready { background: var(--gold); }

/* The look would fade it, and swimmers would show through. */
button:disabled { opacity: 1; color: #6e5e52; border-color: currentColor; background: #d5cbb8; }

/* The smallest phones, on their sides, have a narrower pad. */
@media (max-height: 500px) and (max-width: 660px) and (orientation: landscape) {
  .pad { column-gap: calc(0.2 * var(--unit)); }
  button { padding-inline: calc(0.1 * var(--unit)); }
  .gauge { width: 88%; }
}

@media (forced-colors: active) {
  button { outline-color: white; }
}
