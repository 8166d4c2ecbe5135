.claim { --tone: var(--red); display: grid; grid-template-columns: 1fr auto; gap: 0.4rem 0.75rem; align-items: start; padding: 0.8rem 1rem }
.supported { --tone: var(--green) }

h3 { margin: 0; font-size: 1.12rem }

.outcome {
  padding: 0.1rem 0.45rem;
  border: 2px solid;
  border-radius: 4px;
  color: var(--tone);
  font-size: 0.7rem;
  font-weight: 700;
  letter-spacing: 0.06em;
  text-transform: uppercase;
  rotate: -2deg;
}

ul { grid-column: 1 / -1; margin: 0; padding: 0 }
li { display: flex; gap: 0.4rem; align-items: center; margin: 0; color: var(--red) }
li span { color: var(--foreground) }
.met { color: var(--green) }
