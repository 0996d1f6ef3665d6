.holding { display: flex; align-items: center; gap: 10px }
p { flex: 1; margin: 0; font: italic 1rem/1.35 var(--font-heading) }
b { font-style: normal }
.preview { flex: none; width: 126px }

/* Where their column is narrow, their words take two lines. */
button { flex: 1 1 0; min-width: min-content; max-width: max-content; padding: 0 5px; line-height: 1; white-space: normal }
button.hinted { background: var(--hint) }
