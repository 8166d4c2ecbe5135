/* There is room for most exchanges, so the buttons below seldom move. */
.exchange { display: grid; align-items: center; min-height: max(9.75rem, 21dvh); padding: 0.6rem 1rem }

p {
  display: grid;
  grid-template-columns: 6.6rem 1fr;
  gap: 0.7rem;
  align-items: baseline;
  margin: 0.25rem 0;
  animation: speak 0.25s backwards;
}

p:nth-child(2) { animation-delay: 0.25s }
p:nth-child(3) { animation-delay: 0.5s }
p:nth-child(n + 4) { animation-delay: 0.7s }

.eyebrow { text-align: right; letter-spacing: 0.05em }
.words { font: 1.1rem/1.3 var(--font-heading) }
.opponent span { color: var(--red) }
.aside .words { font-style: italic }
.testimony .eyebrow { color: var(--green) }
.testimony:last-child .words { font-size: 1.35rem }

@keyframes speak { from { translate: 0 0.4rem; opacity: 0 } }

@media (max-width: 32rem) {
  p { grid-template-columns: 1fr; gap: 0; margin-block: 0.45rem }
  .eyebrow { text-align: left }
}
