.rat { stroke: var(--ink); stroke-width: 2.2; }
.paw { fill: #f6aab2; }
.shadow { fill: black; fill-opacity: 0.25; stroke: none; }
.splash { fill: var(--foam); fill-opacity: 0.6; stroke: var(--foam); stroke-width: 5; stroke-dasharray: 12 10; }

.is-running .body { animation: scurry 70ms infinite alternate; }
.is-working .body { animation: heave 110ms ease-in-out infinite alternate; }
.is-clinging .body, .is-paddling .body { animation: heave 220ms ease-in-out infinite alternate; }
.is-cheering > * { translate: 0 52px; transition: translate 0.6s; }
.is-cheering .body { animation: cheer 260ms ease-out infinite alternate; }
.is-flying .hand, .is-cheering .hand { translate: 10px -12px; }

.landing { fill: none; stroke: var(--foam); stroke-width: 6; }
.landing path { stroke-dasharray: 0 16; }
.landing.dry { fill: var(--gold); stroke: var(--red); }

@keyframes scurry { to { scale: 1.12 0.85; } }
@keyframes heave { from { rotate: -14deg; } to { rotate: 14deg; } }
@keyframes cheer { to { translate: 0 -20px; } }
