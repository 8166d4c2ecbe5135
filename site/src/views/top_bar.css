header {
  display: flex;
  flex-wrap: wrap;
  gap: 0.4rem 0.75rem;
  align-items: center;
  min-height: 3.25rem;
  padding: 0.4rem 1rem;
  background: var(--baize);
  color: var(--cream);
}

h1 { margin: 0 auto 0 0; font-size: 1.3rem; outline: none }
h1 small { margin-left: 0.75rem; color: var(--brass); font: italic 1rem var(--font-heading); letter-spacing: 0 }

nav { display: flex; flex-wrap: wrap; gap: 0.15rem }

.ghost { color: inherit }
.ghost:hover { background: #fff2 }

button:focus-visible { outline-color: var(--cream) }

@media (max-width: 70rem) {
  h1 small { display: none }
}
