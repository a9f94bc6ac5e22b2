.portrait { display: block; width: var(--portrait-size, 2rem); flex: none; overflow: visible; }

.face { stroke: var(--ink); stroke-width: 3; stroke-linecap: round; stroke-linejoin: round; }
.ink { fill: var(--ink); stroke: none; }
.pink { fill: #f6aab2; stroke: none; }
.cream { fill: #fff6e4; stroke: none; }
.line { fill: none; }
.fine { fill: none; stroke-width: 2; }
