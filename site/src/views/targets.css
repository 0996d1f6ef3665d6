.outline { fill: #ffffff30; stroke: var(--glow); stroke-width: 3; pointer-events: none }
.bar {
  fill: var(--glow);
  stroke: #3d2a0c;
  filter: drop-shadow(0 0 7px var(--glow));
  pointer-events: none;
}

.dot { cursor: pointer; outline: none; animation: appear 0.4s }
.face { pointer-events: none; transition: scale 0.12s; scale: var(--dot-scale, 1) }
.face circle { fill: #fffaf0; stroke: #3d2a0c; stroke-width: 1.2 }
.face path { fill: none; stroke: #3d2a0c; stroke-width: 1.5; stroke-linecap: round; stroke-linejoin: round }
.swap .face circle { fill: #2b2620b0; stroke: #fffaf0 }
.swap path { stroke: #fffaf0 }
.minor .face { scale: 0.7 }
.hinted .face { scale: calc(var(--dot-scale, 1) + 0.3); filter: drop-shadow(0 0 4px var(--hint)) }
.hinted .face circle { fill: var(--hint); stroke: #06222b }
.hinted path { stroke: #06222b }
.aimed .face { scale: 1.5 }
.major .face { scale: 2.6 }
.aimed .face circle { fill: var(--glow); stroke: #3d2a0c }
.aimed path { stroke: #3d2a0c }

/* On a phone, crowded dots would hide the pictures. Only the face shrinks, and it takes no taps. */
@media (width < 860px), (height < 480px) {
  .dot { --dot-scale: 0.7 }
  .crowded { --dot-scale: 0.5 }
}

@keyframes appear { from { opacity: 0 } }
