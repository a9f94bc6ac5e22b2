.wheel { display: block; width: 100%; }
.rim { fill: var(--red); stroke: var(--ink); stroke-width: 4; }
.stud { fill: var(--gold); }
.braid { fill: #8f2019; stroke: var(--gold); stroke-width: 3; stroke-dasharray: 8 6; }

.wedge { fill: #fffaf0; stroke: var(--ink); stroke-width: 2; }
.year:nth-child(odd) .wedge { fill: #cfe9dc; }
.year.is-rat .wedge { fill: var(--gold); }

text { fill: var(--paper); font: 700 21px var(--font-heading); text-anchor: middle; }
.rank { fill: var(--ink); }

.entrance { scale: 0.88; animation: enter 0.4s cubic-bezier(0.3, 1.7, 0.6, 1) backwards; }
@keyframes enter { from { scale: 0; } }
