figure { display: flex; align-items: center; gap: 10px; margin: 0; scroll-margin-bottom: 56px }
figcaption { flex: 1; margin: 0; color: var(--faint-ink); font: italic 1rem/1.35 var(--font-heading) }
.sketch { --backing: #8d8370; flex: none; width: 162px }
button { margin-inline-start: auto }
