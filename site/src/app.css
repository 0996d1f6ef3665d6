.museum {
  --wall: #27504b;
  display: grid;
  grid-template: auto minmax(0, 1fr) / minmax(0, 1fr);
  height: 100dvh;
  overflow: clip;
  background: var(--wall);
}
[data-room="gallery"] { --wall: #2d4468 }
[data-room="patron"] { --wall: #6a2a31 }
[data-room="salon"] { --wall: #473355 }
[data-room="annex"] { --wall: #3b4046 }

header { position: relative; z-index: 1; padding: 12px 24px; color: var(--paper) }
h1 { margin: 0; font-size: 1.4rem; font-weight: 400 }

main {
  display: grid;
  grid-template: minmax(0, 1fr) / minmax(0, 135dvh) 21rem;
  justify-content: center;
  padding-inline-end: 24px;
}
.beside { padding-block: min(6dvh, 46px) 16px }

/* state/screen.stet switches to the narrow stage at the same width. */
@media (width < 860px) {
  .museum { height: auto; min-height: 100dvh }
  header { padding: 8px 12px }
  h1 { font-size: 1.1rem }
  main { grid-template: auto 1fr / minmax(0, 1fr); padding: 0 }
  #room { height: min(125vw, max(68dvh, 320px)) }
  .beside { position: relative; padding: 0 10px 10px; background: var(--boards) }
}
