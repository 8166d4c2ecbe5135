.builder { display: grid; grid-template-columns: minmax(0, 1fr); gap: 0.65rem }

.sentence {
  display: flex;
  gap: 0.75rem;
  align-items: center;
  min-height: 3.5rem;
  padding: 0.3rem 0.6rem 0.3rem 0.9rem;
  border-radius: var(--radius);
  background: var(--desk);
}

.sentence p { flex: 1; margin: 0; font: 1.25rem/1.15 var(--font-heading) }
.sentence button { height: 2.6rem; padding-inline: 1.5rem; font-size: 1rem; font-weight: 700 }

.blank { margin-right: 0.3rem; border-bottom: 1px dashed; color: var(--muted-foreground); font-style: italic }

.tiles { display: flex; flex-wrap: wrap; gap: 0.45rem 0.35rem; align-content: start; outline: none }

.tiles button {
  max-width: 100%;
  height: auto;
  min-height: 2.15rem;
  padding: 0.25rem 0.6rem;
  border: 1px solid var(--edge);
  border-radius: 4px;
  background: var(--tile);
  box-shadow: 0 2px 0 var(--edge);
  font: 1.05rem/1.2 var(--font-heading);
  text-align: left;
  white-space: normal;
}

.tiles button:hover { background: var(--highlight) }
.openings button { flex: auto; padding-inline: 0.35rem; font-weight: 700 }

.endings { min-height: 5.5rem; padding-top: 0.65rem; border-top: 1px dashed var(--edge) }

.tiles button[aria-pressed="true"] {
  background: var(--brass);
  border-color: #b8932f;
  box-shadow: 0 2px 0 #b8932f;
  color: #2a2108;
}
