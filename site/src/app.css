.museum {
  display: grid;
  grid-template: auto minmax(0, 1fr) / minmax(0, 1fr);
  height: 100dvh;
  overflow: clip;
  background: var(--wall);
}

main {
  display: grid;
  grid-template: minmax(0, 1fr) / minmax(0, 135dvh) 21rem;
  justify-content: center;
  padding-inline-end: 24px;
}
.beside { padding-block: min(6dvh, 46px) 16px }

@media (width < 860px), (height < 480px) {
  main { grid-template-columns: minmax(0, 135dvh) 18rem; padding-inline-end: 10px }
  .beside { padding-block: 0 10px }
}

/* Where there's no room beside the stage, the placard goes below it. Its top always shows, since a
   finger can't scroll by the stage. */
@media (width < 860px) and (orientation: portrait), (width < 500px) {
  .museum { height: auto; min-height: 100dvh }
  main { grid-template: min(125vw, max(68dvh, 320px), 100dvh - 72px) 1fr / minmax(0, 1fr); padding: 0 }
  .beside { position: relative; padding: 0 10px; background: var(--boards) }
}
