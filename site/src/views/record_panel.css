header {
  display: flex;
  align-items: center;
  justify-content: space-between;
  min-height: 2.5rem;
  padding: 0 0.4rem 0 0.9rem;
  border-bottom: 1px solid var(--edge);
}

h2 { margin: 0; font-size: 1.1rem }

/* The background is the double red rule of pleading paper. */
.lines {
  flex: 1 1 0;
  padding-block: 0.4rem;
  overflow-y: auto;
  background: linear-gradient(90deg, #c9605a88 1px, #0000 1px 3px, #c9605a88 3px) 2.2rem 0 / 4px 100% no-repeat;
  font: 0.76rem/1.45 var(--font-record);
}

.line { display: grid; grid-template-columns: 1.85rem 1fr; gap: 1.1rem; padding: 0.25rem 0.6rem 0.25rem 0; outline: none }
.line p { margin: 0 }
.line b { text-transform: uppercase }
.gutter { color: var(--muted-foreground); text-align: right }
.followed { background: var(--highlight) }
.opponent { color: var(--red) }
.unfounded { display: block; color: var(--red); font: italic 0.75rem/1.4 var(--font-sans) }
.nothing { margin: 0.5rem 1rem 0 3rem }

.nothing, i, del { color: var(--muted-foreground) }
del { text-decoration-color: var(--red) }

.citation {
  padding: 0 0.3rem;
  border: 1px solid var(--edge);
  border-radius: 4px;
  background: var(--desk);
  color: var(--foreground);
  font: 0.72rem/1.15rem var(--font-sans);
  white-space: nowrap;
}

.citation:hover { background: var(--highlight) }
