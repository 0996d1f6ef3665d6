.piece { cursor: grab; outline: none }
.artwork, .shape { transition: transform var(--glide) }
.on-floor { filter: drop-shadow(0 0 1px #fffaf0) drop-shadow(0 4px 4px #0008) }
.piece[aria-pressed="true"] {
  filter: drop-shadow(0 0 2px var(--glow)) drop-shadow(0 0 2px var(--glow))
    drop-shadow(0 0 12px var(--glow));
}

.focus-ring { fill: none; pointer-events: none }
.piece:focus-visible .focus-ring { stroke: var(--glow); stroke-width: 5 }

.labels {
  opacity: var(--fittings, 1);
  pointer-events: none;
  transition: transform var(--glide), opacity 0.5s;
}
@media (width < 860px), (height < 480px) {
  /* Between its labels and the dots, nothing would show of a small picture. */
  .under-dots { opacity: 0 }
}

.carried { opacity: 0 }
.carried .artwork, .carried .labels { transition: none }
.copy { opacity: 0.85; cursor: grabbing; filter: drop-shadow(0 10px 10px #0008) }
