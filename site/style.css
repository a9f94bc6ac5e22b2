@import "stet/look";

@palette { color: #c8372d; gray: warm }

:root {
  --ink: #33201c;
  --paper: #fff6e0;
  --paper-shade: #f0dfba;
  --red: #c8372d;
  --gold: #f5bd42;
  --peach: #ffb877;
  --jade: #1f7d6d;
  --radius: 12px;
  --font-heading: "Iowan Old Style", "Palatino Linotype", Palatino, Georgia, serif;
}

.at-dawn { --water: #4fb3a9; --deep: #23807f; --foam: #effcf3; --sand: #f3dca4; --sky: #ffe3b8; }
.at-dusk { --water: #5b7fb4; --deep: #38508c; --foam: #ffeadb; --sand: #efc08e; --sky: #ff8d68; }
.at-night { --water: #1f4168; --deep: #0d2142; --foam: #d3eaff; --sand: #a79c9a; --sky: #5a48a8; }

h1, h2 { font-family: var(--font-heading); }
kbd kbd { border: none; border-radius: 0.25rem; font-weight: 700; color: var(--paper); background: var(--ink); }

.game {
  position: fixed;
  inset: 0;
  display: grid;
  grid-template: var(--scene-height) / minmax(0, 1fr);
  overflow: hidden;
  color: var(--ink);
  background: linear-gradient(color-mix(in srgb, var(--sky) 32%, var(--water)), var(--water) 65%);
}

/* Once the browser takes a finger for a scroll or a pinch, it tells the page of no other. */
.racing, .scene { touch-action: none; }

/* Everything that lies over the river is cut from the same paper. */
.paper {
  border: 2px solid var(--ink);
  border-radius: var(--radius);
  color: var(--ink);
  background: var(--paper);
  box-shadow: 0 3px 0 rgb(0 0 0 / 0.25);
}

.gauge { display: block; height: calc(0.5 * var(--unit)); border-radius: var(--unit); background: var(--paper-shade); }
.gauge > span { display: block; height: 100%; border-radius: inherit; background: var(--gauge-color); }

/* An urge has one color, in the ox's thought and in the list of what he wants. */
.urge-shore { --urge-color: #7a4a26; }
.urge-reeds { --urge-color: #3c7d1e; }
.urge-eddy { --urge-color: #3560c0; }
.urge-chase { --urge-color: #c2356f; }
.urge-veer, .urge-steady, .urge-dash { --urge-color: var(--red); }

/* Any notice of Stet's would lie over the ring or the buttons, so it waits for a pause or the shore. */
:root:has(.game:not(.paused) .dashboard) #notices { display: none; }

.paused .scene * { animation-play-state: paused !important; }

/* The race's layout

   The ox and the leap's ring keep to a lane down the middle of the scene, 360 wide for its 930 high.
   The scene is as large as it can be with that lane between the dashboard's panels, or above them.
   This file shares out the window in the four layouts below, and each panel's own sheet, in
   src/panels, arranges it for them.

   The room that the panels take is measured in --unit, which each layout sets in the same way:

     min(1rem, max(USUAL, min(100vw / (WIDTH / USUAL), 100dvh / (HEIGHT / USUAL))))

   USUAL is the layout's size of text, and WIDTH by HEIGHT is a window that its panels just fill at
   that size. So --unit follows the browser's text, which is 1rem, but grows past USUAL only by as
   much as the window is larger than that one. */

/* A wide window. 660 by 500 is where the phones' layouts take over. */
:root {
  --unit: min(1rem, max(16px, min(100vw / (660 / 16), 100dvh / (500 / 16))));
  --margin: var(--unit);
}
.game {
  --lane-share: calc(360 / 930);
  --pad-width: calc(21 * var(--unit));
  --dashboard-height: calc(9.75 * var(--unit));
  --fits-between: calc((100vw - 2 * (var(--margin) + var(--pad-width))) / var(--lane-share));
  --fits-above: calc(100dvh - var(--margin) - var(--dashboard-height));
  --scene-height: min(100dvh, max(var(--fits-between), var(--fits-above)));
  --lane-width: calc(var(--scene-height) * var(--lane-share));
}

/* An upright window, which keeps that unit. The lane is always above the panels and the hint. */
@media (orientation: portrait) {
  .game { --dashboard-height: calc(12.5 * var(--unit)); --scene-height: var(--fits-above); }
}

/* An upright phone, whose panels are stacked. 320 by 568 is the smallest. */
@media (max-width: 660px) and (orientation: portrait) {
  :root {
    --unit: min(1rem, max(16px, min(100vw / (320 / 16), 100dvh / (568 / 16))));
    --margin: calc(0.5 * var(--unit));
  }
  .game { --dashboard-height: calc(15.5 * var(--unit)); }
}

/* A phone on its side, whose text is smaller. 660 by 321 is about the smallest that has a pad of
   full width. */
@media (max-height: 500px) and (orientation: landscape) {
  :root {
    font-size: 75%;
    --unit: min(1rem, max(12px, min(100vw / (660 / 12), 100dvh / (321 / 12))));
    --margin: calc(0.5 * var(--unit));
  }
  .game { --pad-width: clamp(18 * var(--unit), 38vw, 21 * var(--unit)); }
}

/* The sizes of the panels' text, in units. They're the look's own, which it gives in rem. */
.game { --text: 0.875; --small-text: 0.8125; }

@media (pointer: coarse) {
  .game { --text: 1; --small-text: 0.875; }
  kbd.shortcut { display: none; }
}

/* A high-contrast theme takes away every background, and the river and the gauges are backgrounds.
   So the race keeps its colors, on darker water, and only the pages of text follow the theme. */
@media (forced-colors: active) {
  .game { forced-color-adjust: none; background: color-mix(in srgb, var(--deep) 60%, black); }
  .welcome, .results, dialog { forced-color-adjust: auto; }
  .gauge { outline: 1px solid; }
}

@media (prefers-reduced-motion: reduce) {
  svg * { animation: none !important; }
}
