.tag { pointer-events: none }
rect { fill: var(--tag-paper, #fffaf0e8) }
text {
  font: 600 12px var(--font-sans);
  fill: var(--tag-ink, #2b2620);
  text-anchor: middle;
  dominant-baseline: central;
}
