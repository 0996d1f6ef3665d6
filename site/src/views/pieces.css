.piece, .clip { cursor: grab; outline: none }
.artwork { transition: transform var(--glide) }
.on-floor { filter: drop-shadow(0 0 1px #fffaf0) drop-shadow(0 4px 4px #0008) }
.piece[aria-pressed="true"] { filter: drop-shadow(0 0 2px var(--glow)) drop-shadow(0 0 2px var(--glow)) drop-shadow(0 0 12px var(--glow)) }
.focus-ring { fill: none }
.piece:focus-visible .focus-ring { stroke: var(--glow); stroke-width: 5 }
.carried { opacity: 0 }
.carried .artwork { transition: none }
.copy { opacity: 0.85; cursor: grabbing; filter: drop-shadow(0 10px 10px #0008) }

.shape, .clip { opacity: var(--fittings, 1) }
.clip:hover, .clip:focus-visible { opacity: 1 }

/* A clip waits for the pictures to settle before it shows. */
.clip { animation: fasten 0.2s 0.3s backwards }
.clip circle { fill: transparent }
.brass rect { fill: #e5c271; stroke: #6b4815; filter: drop-shadow(0 1px 1.5px #0008) }
.clip path { stroke: #6b4815; stroke-width: 4; stroke-linecap: round }
.reach { fill: #ffffff30; stroke: var(--glow); stroke-width: 4; opacity: 0; pointer-events: none }
.reach-shape { --tag-paper: var(--glow); opacity: 0 }
.clip:is(:hover, :focus-visible) :is(.reach, .reach-shape) { opacity: 1 }

@keyframes fasten { from { opacity: 0 } }
