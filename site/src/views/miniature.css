svg { display: block; overflow: visible }
.molding { fill: #d2ab5a; stroke: #8a6224; filter: drop-shadow(0 2px 2px #0005) }
.backing { fill: var(--backing, #e9e0cd) }
text { font: 24px var(--font-heading); fill: #6f5f40; text-anchor: middle; dominant-baseline: central }
