p { margin: 0 }

.pass { display: flex; gap: 0.75rem; align-items: center; min-height: 2.4rem; color: var(--muted-foreground); font-size: 0.85rem; line-height: 1.3 }
.pass p { flex: 1 }
.pass button { flex: none }
.due { color: var(--red) }

.floor { display: grid; gap: 0.65rem; outline: none }

.asked { padding: 0.6rem 0.9rem; border-left: 4px solid var(--red); border-radius: 0 var(--radius) var(--radius) 0; background: var(--desk) }
.asked q { display: block; font: 1.25rem/1.25 var(--font-heading) }

.choices, .grounds { display: flex; flex-wrap: wrap; gap: 0.6rem 0.35rem; align-items: center }
.choices { justify-content: space-between }
.choices button { height: 2.6rem; font-weight: 700 }

.grounds .eyebrow { margin-right: 0.25rem }
.grounds button { border: 1px solid var(--edge); background: var(--tile) }
.grounds button:hover { background: var(--highlight) }

@media (max-width: 32rem) {
  .grounds .eyebrow { flex-basis: 100% }
}
