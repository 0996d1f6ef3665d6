svg { display: block }
.molding { fill: #d2ab5a; stroke: #8a6224 }
.backing { fill: #e9e0cd }
text { font: 20px var(--font-heading); fill: #6f5f40; text-anchor: middle; dominant-baseline: central }
