.thought { color: var(--urge-color); fill: var(--paper); stroke: var(--ink); stroke-width: 3; }
.picture { width: 44px; height: 44px; stroke-width: 2.5; }
text { fill: var(--ink); stroke: none; font: italic 700 24px var(--font-heading); text-anchor: middle; }
