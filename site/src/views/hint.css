#ask-hint { padding-inline: 8px }

#hint { display: grid; justify-items: start; gap: 8px }
.is-given { margin-block: 6px 2px; padding: 10px 12px; border-radius: 3px; background: #efe5cb }
p { margin: 0 }
.verdict { font: italic 1rem/1.35 var(--font-heading) }
.step { margin-top: 4px; font-weight: 600; line-height: 1.25 }

@media (width < 860px) and (orientation: portrait), (width < 31.25em), (height < 480px) {
  #hint { grid-template-columns: minmax(0, 1fr) auto; align-items: end; gap: 0 }
  .is-given { margin-block: 0 4px; padding: 6px 8px }
  .verdict { font-size: 0.95rem; line-height: 1.25 }
  .step { margin-top: 2px; font-size: 0.9rem }
  .primary { margin-inline-start: 6px; padding-inline: 10px }
}
