.tag { pointer-events: none }
.card { fill: #fffaf0; stroke: #6b4815; stroke-width: 0.8 }
.marked-tag .card { fill: var(--hint); stroke: var(--hint); stroke-width: 4; filter: drop-shadow(0 0 1px #06222b) }
text { font: 700 9px var(--font-sans); fill: var(--ink); text-anchor: middle; dominant-baseline: central }
