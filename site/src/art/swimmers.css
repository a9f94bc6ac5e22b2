.figure { stroke: var(--ink); stroke-width: 3; translate: 0 -36px; transition: translate 0.5s; }
.ashore { translate: 0 26px; }
.bob { animation: bob 0.6s ease-in-out infinite alternate; }
.coils { animation: slither 0.9s ease-in-out infinite alternate; }

.foam { fill: var(--foam); fill-opacity: 0.35; stroke: none; }
.wake { fill: none; stroke: var(--foam); stroke-opacity: 0.5; stroke-dasharray: 30 14; }
.cloud { fill: white; stroke: #c9dfe8; }

.medal { fill: var(--gold); stroke: var(--ink); stroke-width: 3; }
text { fill: var(--ink); stroke: none; font-size: 20px; font-weight: 800; text-anchor: middle; }

@keyframes bob { from { rotate: -4deg; } to { rotate: 4deg; translate: 0 -3px; } }
@keyframes slither { from { transform: skewX(-10deg); } to { transform: skewX(10deg); } }
