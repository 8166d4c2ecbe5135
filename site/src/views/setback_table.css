.setbacks { --row-background: var(--paper); margin: 0; border-radius: 10px; background: var(--paper) }

/* On a phone each row is a card, where a sentence needs the whole width. */
.setbacks :global(td) { flex-basis: 100% }

p { margin: 0 }
q, span { white-space: normal }
q { font: 1.05rem/1.3 var(--font-heading) }
