/* style.css leaves room for this by --dashboard-height and --pad-width. */
.dashboard {
  position: absolute;
  inset: auto var(--margin) var(--margin);
  display: flex;
  align-items: end;
  justify-content: space-between;
  font-size: calc(var(--text) * var(--unit));
  pointer-events: none;
  user-select: none;
}

/* A touch on the hint, or between these two, goes through to the river. */
.dashboard > :global(.opinions), .dashboard > :global(.pad) { pointer-events: auto; }

/* On an upright phone, the panels are stacked. */
@media (max-width: 660px) and (orientation: portrait) {
  .dashboard { flex-direction: column; align-items: stretch; gap: calc(0.5 * var(--unit)); --panel-width: auto; }
}
