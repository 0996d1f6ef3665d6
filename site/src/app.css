.museum {
  --wall: #27504b;
  display: grid;
  grid-template-rows: auto minmax(0, 1fr);
  height: 100dvh;
  overflow: clip;
  background: var(--wall);
}

header { padding: 12px 24px; color: #fbf1dc }
h1 { margin: 0; font-size: 1.4rem; font-weight: 400 }
#room { height: 100% }
