#ask-hint { margin-inline-start: auto }

#hint { display: grid; justify-items: start; gap: 8px }
.is-given { margin-block: 6px 2px; padding: 10px 12px; border-radius: 3px; background: #efe5cb }
p { margin: 0 }
.verdict { font: italic 1rem/1.35 var(--font-heading) }
.step { margin-top: 4px; font-weight: 600; line-height: 1.25 }
