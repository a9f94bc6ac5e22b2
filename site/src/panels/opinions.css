.opinions { width: var(--panel-width, 17rem); padding: 0.5rem; }
h2 { margin: 0 0.4rem 0.25rem; font-size: 1.1rem; }
ul { display: grid; margin: 0; padding: 0; list-style: none; }

li {
  display: grid;
  grid-template-columns: 6.1rem 1fr;
  align-items: center;
  margin: 0;
  padding: 0.1rem 0.4rem;
  border-radius: 0.4rem;
  white-space: nowrap;
  --gauge-color: var(--urge-color);
}

.strongest {
  font-weight: 700;
  color: white;
  background: var(--urge-color);
  --gauge-color: white;
  --paper-shade: rgb(0 0 0 / 0.25);
}

@media (max-width: 660px) and (orientation: portrait) {
  .opinions { padding: 0.2rem; font-size: 0.78rem; }
  h2 { display: none; }
  ul { grid-template-columns: repeat(3, minmax(0, 1fr)) minmax(5.6rem, 1fr); }
  li { grid-template-columns: minmax(0, 1fr); padding: 0 0.1rem 0.3rem; text-align: center; }
  .gauge { margin-inline: 0.2rem; }
}
