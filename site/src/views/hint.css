.help { display: grid; gap: 0.6rem; margin-top: auto; padding-top: 0.3rem }

label { font-size: 0.85rem }

.hint {
  margin: 0;
  padding: 0.55rem 0.75rem;
  background: #fbeca4;
  box-shadow: 0 2px 5px #0003;
  color: #2a2108;
  font: italic 1rem/1.25 var(--font-heading);
  rotate: -1deg;
}

.hint button { color: inherit; font: inherit; font-weight: 700; text-decoration: underline }

/* On a phone the notes are far down the page, so the hint floats where it will be seen. */
@media (width < 52rem) {
  .hint { position: fixed; inset: auto 0 0; z-index: 2; rotate: none }
}
