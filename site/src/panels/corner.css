.corner { position: absolute; inset: var(--margin) var(--margin) auto auto; display: flex; gap: calc(0.5 * var(--unit)); }

/* The widths are the look's own for an icon's button, which it gives in rem. */
button { width: calc(2 * var(--unit)); min-height: 0; aspect-ratio: 1; font-size: calc(var(--text) * var(--unit)); }

@media (pointer: coarse) {
  button { width: calc(2.75 * var(--unit)); }
}

/* On an upright phone, the buttons are stacked to keep clear of the ox's tail. */
@media (max-width: 660px) and (orientation: portrait) {
  .corner { flex-direction: column-reverse; }
}

@media (forced-colors: active) {
  button { outline-color: white; }
}
