/* The hint goes above the buttons, beside the lane. */
.hint {
  position: absolute;
  inset: auto 0 calc(100% + 0.5 * var(--unit)) calc(50% + var(--lane-width) / 2 + 0.5 * var(--unit));
  text-align: center;
}

p {
  display: inline-block;
  margin: 0;
  padding: calc(0.45 * var(--unit)) calc(1.1 * var(--unit));
  border-radius: calc(1.4 * var(--unit));
  font: 700 calc(1.15 * var(--unit))/1.25 var(--font-heading);
  color: var(--paper);
  background: rgb(30 20 18 / 0.8);
}

.urgent { background: var(--red); outline: 3px solid var(--gold); }

@media (max-width: 980px) {
  p { font-size: var(--unit); }
}

/* An upright window has little room beside the lane, so the hint goes below it with the panels. */
@media (orientation: portrait) {
  .hint { left: 0; }
}

/* It's smaller on an upright phone. */
@media (max-width: 660px) and (orientation: portrait) {
  p { padding: calc(0.3 * var(--unit)) calc(0.8 * var(--unit)); font-size: calc(0.9 * var(--unit)); }
}

/* A phone on its side has room for the hint only in a top corner, beyond the ox's thought. */
@media (max-height: 500px) and (orientation: landscape) {
  .hint { position: fixed; inset: calc(3.5 * var(--unit)) var(--margin) auto calc(50% + var(--lane-width) * 0.75); }
}
