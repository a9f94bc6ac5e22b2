.opinions { width: var(--panel-width, calc(17 * var(--unit))); padding: calc(0.5 * var(--unit)); }
h2 { margin: 0 calc(0.4 * var(--unit)) calc(0.25 * var(--unit)); font-size: calc(1.1 * var(--unit)); }
ul { display: grid; margin: 0; padding: 0; list-style: none; }

li {
  display: grid;
  grid-template-columns: 7em 1fr;
  align-items: center;
  margin: 0;
  padding: calc(0.1 * var(--unit)) calc(0.4 * var(--unit));
  border-radius: calc(0.4 * var(--unit));
  white-space: nowrap;
  --gauge-color: var(--urge-color);
}

.strongest {
  font-weight: 700;
  color: white;
  background: var(--urge-color);
  --gauge-color: white;
  --paper-shade: rgb(0 0 0 / 0.25);
}

@media (max-width: 660px) and (orientation: portrait) {
  .opinions { padding: calc(0.2 * var(--unit)); font-size: calc(0.78 * var(--unit)); }
  h2 { display: none; }
  ul { grid-template-columns: minmax(0, 1fr) minmax(0, 0.92fr) minmax(0, 1.05fr) minmax(7.2em, 1fr); }
  li { grid-template-columns: minmax(0, 1fr); padding: 0 calc(0.1 * var(--unit)) calc(0.3 * var(--unit)); text-align: center; }
  .gauge { margin-inline: calc(0.2 * var(--unit)); }
}
