.demand { transition: transform var(--glide) }
.disc { fill: var(--ink); stroke: var(--paper); transition: fill 0.3s }
.met .disc { fill: var(--met) }
.crown { fill: var(--glow) }
.rings { fill: none; stroke: var(--glow); stroke-width: 1.6 }
