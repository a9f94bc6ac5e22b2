@import "stet/look";

@palette { color: #c8372d; gray: warm }

:root {
  --ink: #33201c;
  --paper: #fff6e0;
  --paper-shade: #f0dfba;
  --red: #c8372d;
  --gold: #f5bd42;
  --jade: #1f7d6d;
  --margin: 1rem;
  --radius: 12px;
  --font-heading: "Iowan Old Style", "Palatino Linotype", Palatino, Georgia, serif;
}

.at-dawn { --water: #4fb3a9; --deep: #23807f; --foam: #effcf3; --sand: #f3dca4; --sky: #ffe3b8; }
.at-dusk { --water: #5b7fb4; --deep: #38508c; --foam: #ffeadb; --sand: #efc08e; --sky: #ff8d68; }
.at-night { --water: #1f4168; --deep: #0d2142; --foam: #d3eaff; --sand: #a79c9a; --sky: #5a48a8; }

h1, h2 { font-family: var(--font-heading); }
kbd kbd { border: none; border-radius: 0.25rem; font-weight: 700; color: var(--paper); background: var(--ink); }

.game {
  position: fixed;
  inset: 0;
  display: grid;
  grid-template: minmax(0, 1fr) / minmax(0, 1fr);
  overflow: hidden;
  color: var(--ink);
  background: linear-gradient(color-mix(in srgb, var(--sky) 32%, var(--water)), var(--water) 65%);
}

/* Everything that lies over the river is cut from the same paper. */
.paper {
  border: 2px solid var(--ink);
  border-radius: var(--radius);
  color: var(--ink);
  background: var(--paper);
  box-shadow: 0 3px 0 rgb(0 0 0 / 0.25);
}

.gauge { display: block; height: 0.5rem; border-radius: 1rem; background: var(--paper-shade); }
.gauge > span { display: block; height: 100%; border-radius: inherit; background: var(--gauge-color); }

.dashboard {
  position: absolute;
  inset: auto var(--margin) var(--margin);
  display: flex;
  align-items: end;
  justify-content: space-between;
  pointer-events: none;
  user-select: none;
}
.dashboard > * { pointer-events: auto; }

/* An urge has one color, in the ox's thought and in the list of what he wants. */
.urge-shore { --urge-color: #7a4a26; }
.urge-reeds { --urge-color: #3c7d1e; }
.urge-eddy { --urge-color: #3560c0; }
.urge-veer, .urge-steady, .urge-dash { --urge-color: var(--red); }

.hint { flex: 1; padding: 0 1rem; text-align: center; pointer-events: none; }
.hint p {
  display: inline-block;
  margin: 0;
  padding: 0.45rem 1.1rem;
  border-radius: 1.4rem;
  font: 700 1.15rem/1.25 var(--font-heading);
  color: var(--paper);
  background: rgb(30 20 18 / 0.8);
}
.hint .urgent { background: var(--red); outline: 3px solid var(--gold); }

.corner { position: absolute; inset: var(--margin) var(--margin) auto auto; display: flex; gap: 0.5rem; }
.paused .scene * { animation-play-state: paused !important; }

/* In a narrow window, the hint goes above the buttons, clear of the ox's way and the leap's ring. */
@media (max-width: 980px) {
  .hint { position: absolute; inset: auto 0 calc(100% + 0.6rem) 58%; }
  .hint p { font-size: 1rem; }
}

/* On a phone, the panels get a strip of their own, so that they don't hide the river ahead. */
@media (max-width: 660px) and (orientation: portrait) {
  :root { --margin: 0.5rem; }
  .game { grid-template-rows: minmax(0, 1fr) 13rem; }
  .dashboard { flex-direction: column; align-items: stretch; gap: 0.5rem; --panel-width: auto; }
  .hint { left: 0; }
}

/* A phone on its side has room for the hint only in a top corner. */
@media (max-height: 500px) and (orientation: landscape) {
  :root { --margin: 0.5rem; font-size: 75%; }
  .hint { position: fixed; inset: 3.5rem 0 auto 62%; }
}

@media (pointer: coarse) {
  kbd.shortcut { display: none; }
}

@media (prefers-reduced-motion: reduce) {
  svg * { animation: none !important; }
}
