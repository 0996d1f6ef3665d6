.marks { pointer-events: none; filter: drop-shadow(0 0 1px #06222b) drop-shadow(0 0 1px #06222b) }
.marked-picture, .marked-place { fill: none; stroke: var(--hint); stroke-linejoin: round }
.marked-picture { stroke-width: 4 }
.marked-place { stroke-width: 2.5; stroke-dasharray: 8 6 }
.marked-side { fill: var(--hint) }
