.holding { display: flex; align-items: center; gap: 10px }
p { flex: 1; margin: 0; font: italic 1rem/1.35 var(--font-heading) }
b { font-style: normal }
.preview { flex: none; width: 126px }
button.hinted { background: var(--hint) }
