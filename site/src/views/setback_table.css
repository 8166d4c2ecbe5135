.setbacks { --row-background: var(--paper); border: 1px solid var(--edge); border-radius: 10px; background: var(--paper) }

p { margin: 0 }
q, span { white-space: normal }
q { font: 1.05rem/1.3 var(--font-heading) }
