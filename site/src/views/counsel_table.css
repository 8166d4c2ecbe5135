.subjects { flex: none; gap: 0; margin: 0; padding-inline: 0.25rem }
.subjects :global([role="tab"]) { flex: auto; justify-content: center; gap: 0.1rem; margin: 0; padding-inline: 0.1rem; font-size: 0.85rem }

.tick { display: inline-flex; color: var(--green) }
.tick :global(svg) { width: 0.8rem; stroke-width: 4 }

.in-hand { display: flex; flex: 1; flex-direction: column; gap: 0; margin: 0; padding: 0 }

.blotter {
  position: relative;
  display: grid;
  flex: 1;
  place-items: center;
  padding: 0.3rem;
  background: var(--blotter);
}

.paper { width: 100%; max-width: max(16rem, 34dvh) }
.enlarge { position: absolute; top: 0.4rem; right: 0.4rem }

.story { align-content: center; gap: 0.6rem; padding: 1.5rem; color: var(--cream); text-align: center }
.story h2 { margin: 0; color: var(--brass); font-size: 1.4rem }
.story p { margin: 0; font: 1.1rem/1.45 var(--font-heading) }

.steps { display: grid; grid-template-columns: 1fr 1fr; gap: 0.35rem; padding: 0.5rem }
.steps button { gap: 0.25rem; padding-inline: 0.25rem; white-space: nowrap }
.steps :where(button:not(.brass)) { border: 1px solid var(--edge); background: var(--tile) }
.steps .done { background: none; border-color: transparent; box-shadow: none; color: var(--green); opacity: 1 }

.closer { width: min(46rem, 94vw, 100dvh); max-width: none }
.closer h2 { margin: 0; font-size: 1.3rem }
.baize { border-radius: var(--radius); background: var(--blotter) }
