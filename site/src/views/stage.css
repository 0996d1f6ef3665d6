svg {
  display: block;
  width: 100%;
  height: 100%;
  overflow: visible;
  touch-action: none;
  user-select: none;
}

.invitation { font: italic 20px var(--font-heading); fill: #6f5f40; text-anchor: middle; dominant-baseline: central }
