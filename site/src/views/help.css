.help { width: min(40rem, 100vw - 20px); max-width: none; background: var(--paper); color: var(--ink) }
p { margin: 10px 0 }
.examples { display: grid; grid-template-columns: repeat(3, minmax(0, 1fr)); gap: 16px; margin: 16px 0 }
figure { margin: 0 }
figcaption { margin-top: 6px; color: var(--faint-ink); font-size: 0.82rem; text-align: center; text-wrap: balance }
ul { display: grid; gap: 8px; margin: 0 0 12px; padding: 0; list-style: none }
