.hide { --stroke-time: 0.55s; fill: #a06a45; stroke: var(--ink); stroke-width: 3.5; }
.dashing { --stroke-time: 0.18s; }
.wet { fill: color-mix(in srgb, #8a5636 76%, var(--deep)); }

.foam { fill: var(--foam); fill-opacity: 0.35; stroke: none; }
.wake, .lapping { fill: none; stroke: var(--foam); stroke-opacity: 0.55; }
.wake {
  stroke-width: 6;
  stroke-dasharray: 44 22 4 22;
  animation: trail var(--stroke-time) linear infinite;
}
.dashing .wake { stroke-width: 11; stroke-opacity: 0.85; }

.leg {
  fill: none;
  stroke: color-mix(in srgb, #5d3a29 45%, var(--deep));
  stroke-width: 22;
  animation: paddle var(--stroke-time) ease-in-out infinite alternate;
}
.hind { animation-direction: alternate-reverse; }
.tail { animation: swish var(--stroke-time) ease-in-out infinite alternate; }

.braid { fill: none; stroke: var(--gold); stroke-width: 3; stroke-dasharray: 7 6; }
.brow { fill: none; stroke-width: 5; }
.shut-eye { fill: none; stroke-width: 8; }
.pupils { transition: transform 80ms; }
.mouthful { fill: none; stroke: #7fbf45; stroke-width: 6; }
.cheek { fill: #ff86a8; }
.juice { fill: #ffab45; stroke-width: 2.5; }
.chewing { animation: chew 0.16s ease-in-out infinite alternate; }

@keyframes trail { to { stroke-dashoffset: -92; } }
@keyframes paddle { from { rotate: -24deg; } to { rotate: 24deg; } }
@keyframes swish { from { rotate: -6deg; } to { rotate: 6deg; } }
@keyframes chew { from { translate: -3px 0; } to { translate: 3px 3px; } }
