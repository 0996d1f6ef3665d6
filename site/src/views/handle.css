/* A handle waits for the pictures to settle before it shows. */
.fitting, .cord { animation: fasten 0.2s 0.3s backwards }
@keyframes fasten { from { opacity: 0 } }

.handle { cursor: grab; outline: none }
.handle circle { fill: transparent }
.brass { fill: #e5c271; stroke: #6b4815; filter: drop-shadow(0 1px 1.5px #0008) }
.clip path { stroke: #6b4815; stroke-width: 4; stroke-linecap: round }

.cord { stroke: #6b4815; stroke-width: 1.2; pointer-events: none }

.reach { fill: none; stroke: var(--glow); stroke-width: 4; pointer-events: none }
.reach-shape { --label-paper: var(--glow) }
.reach, .reach-shape { opacity: var(--reach, 0) }
.fitting:has(:focus-visible) { --reach: 1 }
@media (hover: hover) {
  .fitting:hover { --reach: 1 }
}
