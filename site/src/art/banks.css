.sand { fill: var(--sand); }
.shoal { fill: var(--sand); fill-opacity: 0.25; }
.grass { fill: color-mix(in srgb, #8fbd5c 70%, var(--deep)); }
.surf { fill: none; stroke: var(--foam); stroke-width: 24; }

.inked { stroke: var(--ink); stroke-width: 3; }
.beard { fill: var(--ink); stroke: none; }
.beads { stroke: var(--red); stroke-width: 6; stroke-dasharray: 0 8; }
.hovering { animation: hover 1.8s ease-in-out infinite alternate; }

@keyframes hover { to { translate: 0 -8px; } }
