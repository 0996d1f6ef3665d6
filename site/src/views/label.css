.label { pointer-events: none }
rect { fill: var(--label-paper, #fffaf0e8) }
text {
  font: 600 12px var(--font-sans);
  fill: var(--ink);
  text-anchor: middle;
  dominant-baseline: central;
}
