header {
  display: flex;
  flex-wrap: wrap;
  gap: 0.4rem 0.75rem;
  align-items: center;
  min-height: 3.25rem;
  padding: 0.4rem 1rem;
  background: var(--baize);
  color: var(--cream);
}

h1 { margin: 0 auto 0 0; font-size: 1.3rem; outline: none; scroll-margin-top: 2rem }
h1 small { margin-left: 0.75rem; color: var(--brass); font: italic 1rem var(--font-heading); letter-spacing: 0 }

.tally { display: flex; gap: 0.25rem; align-items: center; margin: 0 }
.pip { width: 0.7rem; height: 0.7rem; border: 1.5px solid var(--brass); border-radius: 50%; transition: background 0.3s 0.6s }
.pip.won { background: var(--brass) }
.pip:focus-visible { outline: 2px solid var(--cream); outline-offset: 1px }
.count { margin-left: 0.25rem; color: var(--brass) }

nav { display: flex; flex-wrap: wrap; gap: 0.15rem }

.ghost { color: inherit }
.outlined { border: 1px solid var(--brass) }
.ghost:hover { background: #fff2 }

button:focus-visible { outline-color: var(--cream) }

@media (max-width: 70rem) {
  h1 small { display: none }
}

@media (max-width: 32rem) {
  h1 { font-size: 1.15rem }
  .count { position: absolute; left: 0; clip-path: inset(50%) }
}
