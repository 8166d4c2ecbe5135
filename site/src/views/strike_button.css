button {
  display: inline-flex;
  gap: 0.15rem;
  align-items: center;
  margin-left: 0.4rem;
  padding: 0 0.3rem;
  border: 1px solid var(--edge);
  border-radius: 4px;
  color: var(--muted-foreground);
  font: 0.72rem/1.15rem var(--font-sans);
  vertical-align: middle;
}

button:enabled:hover { border-color: currentColor; color: var(--red) }
button.reinstate:enabled:hover { color: var(--foreground) }
button :global(svg) { width: 0.7rem; height: 0.7rem }
