header {
  position: relative;
  z-index: 1;
  display: flex;
  flex-wrap: wrap;
  justify-content: end;
  align-items: center;
  gap: 4px;
  padding: 10px 24px;
  color: var(--paper);
}
h1 { flex: auto; margin: 0; font-size: 1.45rem; font-weight: 400 }
.buttons { display: flex; gap: inherit }
button { background: none; color: inherit }
button:hover { background: #ffffff1c }
button:focus-visible { outline: 2px solid var(--glow) }
.tally { color: var(--glow); font-variant-numeric: tabular-nums }

@media (width < 860px), (height < 480px) {
  header { gap: 0; padding: 4px 4px 4px 12px }
  h1 { font-size: 1.1rem }
  button { padding-inline: 8px }
}
