.foundation { display: flex; flex-wrap: wrap; overflow: clip }

.picture {
  display: grid;
  flex: 1 1 13.5rem;
  grid-template-columns: minmax(0, 14rem);
  place-content: center;
  padding: 0.4rem;
  background: var(--blotter);
}

.picture p { margin: 1rem; color: var(--brass); font: italic 1.25rem/1.2 var(--font-heading); text-align: center }

.facts { flex: 99 1 18rem; padding: 0.75rem 1rem }

h3 { margin: 0 0 0.3rem; font-size: 1.12rem }
ul { margin: 0; padding: 0 }
li { display: flex; flex-wrap: wrap; gap: 0.25rem; align-items: center; justify-content: end; min-height: 1.8rem; margin: 0 }

.dependent { margin-left: 0.3rem; padding-left: 0.7rem; border-left: 2px solid var(--edge) }
.label { flex: 1 1 9rem }
.unproved { color: var(--red) }

.answer {
  --portrait-size: 1.4rem;
  display: inline-flex;
  gap: 0.3rem;
  align-items: center;
  padding: 0 0.5rem 0 0;
  border: 1px solid var(--edge);
  border-radius: 1rem;
  background: var(--tile);
  color: var(--foreground);
  font-size: 0.78rem;
}

.answer:hover { background: var(--highlight) }
.answer.fallen { border: 1px dashed; background: none; color: var(--muted-foreground) }
.answer[aria-pressed="true"] { border: 1px solid #a52f28; background: #a52f28; color: #fff; text-decoration: line-through }
