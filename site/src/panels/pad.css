.pad {
  display: grid;
  grid-template: ". tail leap" 1fr "left horns right" 1fr / 1fr 1fr 1fr;
  gap: 0.5rem;
  width: var(--panel-width, 21rem);
}

.for-tail { grid-area: tail; }
.for-left_ear { grid-area: left; }
.for-horns { grid-area: horns; }
.for-right_ear { grid-area: right; }
.leap { grid-area: leap; }

button {
  display: flex;
  flex-direction: column;
  gap: 0.15rem;
  height: auto;
  padding: 0.45rem 0.5rem;
  line-height: 1.15;
  touch-action: manipulation;
  --gauge-color: var(--jade);
}
button:active { translate: 0 2px; }
.name { display: flex; align-items: center; gap: 0.25rem; white-space: nowrap; }
.gauge { width: 100%; }

.worn { color: var(--red); --gauge-color: var(--red); }
.leap.ready { background: var(--gold); }
