.witnesses { display: grid; grid-template-columns: repeat(4, 1fr); gap: 0.35rem }

button {
  justify-content: start;
  gap: 0.4rem;
  height: auto;
  padding: 0.3rem;
  border: 1px solid var(--edge);
  background: var(--tile);
  font-size: 0.8rem;
  font-weight: 700;
  line-height: 1.2;
  text-align: left;
  white-space: nowrap;
}

small { display: block; color: inherit; font-size: 0.72rem; font-weight: 400; opacity: 0.8 }

button:hover { background: var(--highlight) }
button[aria-pressed="true"] { background: #24614d; border-color: #24614d; color: var(--cream) }

@media (max-width: 36rem), (52rem <= width <= 58rem) {
  .witnesses { grid-template-columns: 1fr 1fr }
}
