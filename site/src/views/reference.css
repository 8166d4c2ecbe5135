.reference { width: min(36rem, 100vw); max-width: none; gap: 0; padding: 0; background: var(--desk); scroll-padding-top: 7.5rem }

header { position: sticky; top: 0; margin: 0; padding: 0.75rem 1.5rem; border-bottom: 1px solid var(--edge); background: var(--paper) }

h2 { margin: 0; font-size: 1.3rem }
.caveat { flex-basis: 100% }

.contents { margin: 0; padding: 1rem 1.5rem 2rem }

.unbroken { white-space: nowrap }
.rule { font: inherit; font-weight: 700; text-decoration: underline; white-space: nowrap }
