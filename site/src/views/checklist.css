ul { margin: 0; padding: 0; font-size: 0.85rem }

li {
  display: flex;
  flex-wrap: wrap;
  gap: 0.1rem 0.3rem;
  align-items: center;
  justify-content: end;
  min-height: 1.6rem;
  margin: 0;
  color: var(--muted-foreground);
}

/* A fact hangs from the account of how the witness knows it. */
.fact { margin-left: 0.45rem; padding-left: 0.55rem; border-left: 2px solid var(--edge) }

.proved { color: var(--green) }
.label { flex: 1 1 8rem; color: var(--foreground) }
.shaken { color: var(--red); font-size: 0.75rem; font-style: italic; white-space: nowrap }
