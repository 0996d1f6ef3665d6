.catalog { width: min(64rem, 100vw - 20px); max-width: none; background: var(--paper); color: var(--ink) }
.finished { font: italic 1.15rem var(--font-heading); color: var(--met) }

section { margin: 10px 0 0; padding: 12px 14px 8px; border-radius: 4px; background: var(--wall); color: var(--paper) }
h3 { display: flex; flex-wrap: wrap; align-items: baseline; gap: 0 12px; margin: 0 0 6px; font-size: 1.15rem; font-weight: 400; color: inherit }
h3 small { font-size: 0.9rem; font-style: italic; color: #fbf5e6c0 }

.walls { display: grid; grid-template-columns: repeat(6, minmax(0, 1fr)); gap: 4px }
.entry {
  display: grid;
  align-content: start;
  gap: 4px;
  height: auto;
  padding: 8px 12px;
  border-radius: 4px;
  color: inherit;
  font-size: 0.82rem;
  font-weight: 400;
  text-align: center;
  text-decoration: none;
  white-space: normal;
  overflow-wrap: anywhere;
}
.entry:hover { background: #ffffff1c }
.entry[aria-current] { background: #ffffff26 }
.entry:focus-visible { outline: 2px solid var(--glow) }
.unfinished .entry { text-wrap: balance }
.surprise { grid-template-columns: 100% }
.dice { display: grid; place-items: center; aspect-ratio: 3 / 2; border: 2px dashed #d2ab5a; color: #f0d590; font-size: 1.7rem }

@media (width < 640px) {
  .catalog { padding: 0.8rem }
  section { padding-inline: 8px }
  .walls { grid-template-columns: repeat(3, minmax(0, 1fr)) }
  .entry { padding: 6px 4px }
}

@media (width < 17em) {
  .walls { grid-template-columns: repeat(2, minmax(0, 1fr)) }
}
