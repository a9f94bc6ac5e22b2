.ripple, .ring { fill: none; stroke: var(--foam); stroke-width: 2.5; stroke-opacity: 0.22; }
.ring { stroke-opacity: 0.6; }
.rope { stroke: var(--sand); stroke-width: 3; }
.floats { stroke: var(--red); stroke-width: 20; stroke-dasharray: 8 110; }

.shallows { fill: #a8cf62; fill-opacity: 0.5; }
.stalk { stroke: #2f6324; stroke-width: 2.5; animation: sway 1.6s ease-in-out infinite alternate; }

.depth { fill: #0a1c3a; fill-opacity: 0.27; }
.whirl { fill: var(--foam); fill-opacity: 0.75; animation: spin 2.2s linear infinite; }

.glow { fill: var(--foam); fill-opacity: 0.17; }
.streaks, .chevron { fill: none; }
.streaks {
  stroke: var(--foam);
  stroke-width: 3;
  stroke-opacity: 0.7;
  stroke-dasharray: 46 54;
  animation: flow 0.5s linear infinite;
}
.chevron { stroke: #ffe07a; stroke-width: 9; animation: beckon 0.9s linear infinite; }

.wash { fill: var(--deep); fill-opacity: 0.35; }
.swell { fill: var(--deep); fill-opacity: 0.7; }
.crest { fill: none; stroke: var(--foam); stroke-width: 9; }
.second { stroke-width: 5; stroke-opacity: 0.6; }
.third { stroke-width: 3; stroke-opacity: 0.35; }

@keyframes sway { from { rotate: -5deg; } to { rotate: 5deg; } }
@keyframes spin { to { rotate: 360deg; } }
@keyframes flow { to { stroke-dashoffset: -100; } }
@keyframes beckon { to { stroke-opacity: 0.3; } }
