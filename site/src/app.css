.museum {
  display: grid;
  grid-template: auto minmax(0, 1fr) / minmax(0, 1fr);
  height: 100dvh;
  overflow: clip;
  background: var(--wall);
}

main {
  display: grid;
  grid-template: minmax(0, 1fr) / minmax(0, 135dvh) 21rem;
  justify-content: center;
  padding-inline-end: 24px;
}
.beside { padding-block: min(6dvh, 46px) 16px }

@media (width < 860px), (height < 480px) {
  main { grid-template-columns: minmax(0, 135dvh) 18rem; padding-inline-end: 10px }
  .beside { padding-block: 0 10px }
}

/* Where there's no room beside the stage, the placard goes below it. Its top always shows, since a
   finger can't scroll by the stage. The last width is 500 pixels, and grows with the browser's font
   size as the placard does. */
@media (width < 860px) and (orientation: portrait), (width < 31.25em) {
  .museum { height: auto; min-height: 100dvh }
  main {
    /* For the top bar, which takes two rows if the text is large, and for the placard's top. */
    --spared: max(72px, 7rem - 40px);
    grid-template: min(125vw, max(68dvh, 320px), 100dvh - var(--spared)) 1fr / minmax(0, 1fr);
    padding: 0;
  }
  .beside { position: relative; padding: 0 10px; background: var(--boards) }
}
