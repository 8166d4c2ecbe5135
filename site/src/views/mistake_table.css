.mistakes { --row-background: var(--paper); margin: 0; border-radius: 10px; background: var(--paper) }

/* On a phone each row is a card, where a sentence needs the whole width. */
.mistakes :global(td) { flex-basis: 100% }

p { margin: 0 }
q, span { white-space: normal }
b { display: block; color: var(--red) }
q { font: 1.05rem/1.3 var(--font-heading) }
