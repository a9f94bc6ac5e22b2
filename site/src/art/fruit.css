.fruit { stroke: var(--ink); stroke-width: 3; }
.picture { flex: none; width: 1.5rem; overflow: visible; }
.halo { fill: #fff3cf; fill-opacity: 0.4; stroke: #fff3cf; stroke-width: 3; }
.bobbing { animation: nod 0.9s ease-in-out infinite alternate; }
.string { stroke: var(--paper); stroke-width: 3; }
.dangling { animation: swing 0.4s ease-in-out infinite alternate; }

@keyframes swing { from { rotate: -2deg; } to { rotate: 2deg; } }
@keyframes nod { from { rotate: -10deg; } to { rotate: 10deg; } }
