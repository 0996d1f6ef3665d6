aside {
  position: relative;
  display: flex;
  flex-direction: column;
  --gap: 16px;
  gap: var(--gap);
  max-height: 100%;
  padding: 22px;
  overflow-y: auto;
  border-radius: 3px;
  background: var(--paper);
  color: var(--ink);
  box-shadow: 0 6px 16px #0006;
}

hgroup p {
  margin: 0;
  color: var(--faint-ink);
  font-size: 0.72rem;
  font-weight: 600;
  letter-spacing: 0.09em;
  text-transform: uppercase;
}
h2 { margin: 2px 0 0; font-size: 1.65rem; font-weight: 400; line-height: 1.15 }
h3 { margin: 0; color: var(--met); font-size: 1.35rem; font-style: italic; font-weight: 400 }

ul { display: grid; gap: 11px; margin: 0; padding: 0; list-style: none }
.goal { display: flex; align-items: center; gap: 4px; margin: 0 }
.goal div { flex: 1; line-height: 1.25 }
.goal b { display: block; font-weight: 600 }
.goal small { color: var(--faint-ink); font-size: 0.82rem }
.goal img { max-width: 44px; max-height: 32px; border-radius: 0 }

.tick {
  display: grid;
  flex: none;
  place-items: center;
  width: 22px;
  height: 22px;
  margin-inline-end: 7px;
  border: 1.5px solid #b3a68b;
  border-radius: 50%;
  color: white;
  transition: background 0.3s;
}
.met .tick { border-color: var(--met); background: var(--met) }

.news { display: grid; flex: none; align-content: center; gap: 10px; min-height: 92px }
.news:empty { min-height: 0; margin-top: calc(-1 * var(--gap)) }
.news p { margin: 0 }
.offers { display: flex; flex-wrap: wrap; gap: 8px }
.offers button { flex: 1 1 9rem }

/* Its scroll margin clears the buttons, where they keep to the window's bottom. */
.failure { margin: 0; color: #a32a1e; font-weight: 600; line-height: 1.25; scroll-margin-bottom: 56px }
.lesson { font: italic 1rem/1.4 var(--font-heading); color: #4f4636 }

/* The hint is below the buttons, so that Hint stays under the pointer for a second press. */
footer { display: flex; flex-direction: column; margin: 0 -8px -10px; padding-top: 8px; border-top: 1px solid #e2d7bd }

/* The buttons that come and go have a column to themselves, so that "Start over" never turns up where
   one of them was. The gap is wide enough that a browser won't give it a tap from there. */
.buttons { display: flex; gap: 18px }
.changing { display: flex; flex: 1; flex-wrap: wrap; gap: 4px; min-width: 5.75rem }
.lasting { display: flex; flex-wrap: wrap; justify-content: end }
.start-over { flex-shrink: 1; padding-inline: 8px; line-height: 1; white-space: normal }

@media (width < 860px), (height < 480px) {
  aside { --gap: 10px; padding: 12px 16px 0 }

  /* The buttons stay within reach, however little of the placard shows below the stage. */
  footer { position: sticky; bottom: 0; margin-bottom: 0; padding-block: 4px; background: var(--paper) }
  hgroup, .news:has(h3), .failure, .goal:has(img) { order: -1 }

  /* "Fill the frame" comes first, where neither the buttons nor a hint will cover it. */
  .goal:nth-child(2) { order: -2 }
  .news { min-height: 0 }
  h2 { font-size: 1.3rem }
  ul { gap: 7px }
}

@media (width < 860px) and (orientation: portrait), (width < 31.25em) {
  aside { max-height: none; overflow: visible }
}

/* Here the buttons keep to the window's bottom, so the hint grows upward from them. */
@media (width < 860px) and (orientation: portrait), (width < 31.25em), (height < 480px) {
  aside { min-height: 100% }
  footer { flex-direction: column-reverse; margin-top: auto }
}

/* With enlarged text the buttons would cover all that shows of the placard, so they scroll with it. */
@media (width < 17em), (height < 16em) {
  footer { position: static; flex-direction: column }
}
