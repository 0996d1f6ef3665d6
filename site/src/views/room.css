.baseboard { fill: color-mix(in srgb, var(--wall), black 28%) }
.baseboard-top { fill: color-mix(in srgb, var(--wall), white 9%) }
.boards { fill: var(--boards) }
.joint { fill: #5e3f29 }

.lamplight { fill: url(#lamplight); opacity: var(--lamp, 0.22); transition: opacity 1.2s 0.3s }
.molding { fill: url(#gilt); filter: drop-shadow(0 8px 10px #0007) }
.groove { fill: #6b481533; stroke: #6b481599 }
.beads { fill: none; stroke: #f8e6b0; stroke-linecap: round }
.lip { fill: #6b4815; stroke: #f8e6b0 }
.backing { fill: var(--backing, #e9e0cd); transition: fill 0s var(--backing-delay, 0s) }

text { text-anchor: middle; dominant-baseline: central }
.plate rect { fill: #f0d590; stroke: #8a6224; filter: drop-shadow(0 2px 2px #0006) }
.plate text { font: 700 17px var(--font-heading); fill: #3d2a0c }

pattern rect { fill: #dbcfb5 }
.gap text { font: italic 17px var(--font-heading); fill: #5c4c2e }
.near-miss { --label-paper: var(--glow) }

.invitation text { font: italic 20px var(--font-heading); fill: #6f5f40 }
.invitation .large { font-size: 32px; font-style: normal; fill: #4f4230 }

.gleam { pointer-events: none }
.gleam rect { transform: translateX(140%) skewX(-18deg) }
@media (prefers-reduced-motion: no-preference) {
  .gleam rect { animation: gleam 1.2s 0.4s ease-in-out backwards }
}
@keyframes gleam { from { transform: translateX(-45%) skewX(-18deg) } }
