.hero, .reading { padding-inline: max(1.25rem, 50% - 35rem) }

.hero {
  display: grid;
  grid-template-columns: repeat(auto-fit, minmax(min(22rem, 100%), 1fr));
  gap: 2rem;
  align-items: center;
  padding-block: 2.5rem;
  overflow: hidden;
  background: radial-gradient(circle at 72% 40%, #2f5c4c, var(--baize) 60%);
  border-bottom: 8px solid #6d4529;
  color: var(--cream);
}

.hero .eyebrow { color: var(--brass) }
.hero button { height: 3rem; padding-inline: 1.4rem; font-size: 1.05rem }

.ways { display: flex; flex-wrap: wrap; gap: 0.6rem }
.harder { border: 1px solid var(--brass); color: inherit }
.harder:hover { background: #fff2 }

h1 { margin: 0.6rem 0 1rem; font-size: clamp(2.6rem, 5.4vw, 4.3rem); line-height: 1 }

.lead { max-width: 30rem; margin: 0 0 1.6rem; font: 1.3rem/1.45 var(--font-heading) }

.notice {
  max-width: 30rem;
  margin: 0 0 1.25rem;
  padding: 0.7rem 1rem;
  border-left: 4px solid var(--brass);
  border-radius: 0 var(--radius) var(--radius) 0;
  background: #0004;
}

.pile { position: relative; aspect-ratio: 5 / 4 }
.pile div { position: absolute; width: 60%; transition: scale 0.2s }
.pile div:hover { z-index: 1; scale: 1.12 }
.pile div:nth-child(1) { top: 0; left: -4%; rotate: -7deg }
.pile div:nth-child(2) { top: 0; right: 0; rotate: 5deg }
.pile div:nth-child(3) { bottom: -4%; left: 2%; rotate: 4deg }
.pile div:nth-child(4) { right: 0; bottom: -4%; rotate: -5deg }

.reading { display: grid; gap: 2.75rem; padding-block: 2.25rem 4rem }
.reading > button { justify-self: center }

.title { margin: 0 0 0.4rem; font-size: 1.6rem }
.muted { margin-bottom: 0.75rem }

.method {
  display: grid;
  grid-template-columns: repeat(auto-fit, minmax(14rem, 1fr));
  gap: 1.25rem;
  margin: 0;
  padding: 0 0 2.25rem;
  border-bottom: 1px solid var(--edge);
  list-style: none;
}

.method li { position: relative; margin: 0; padding-left: 2.4rem }
.method h2 { margin: 0; font-size: 1.25rem }

.method li::before {
  content: counter(list-item);
  position: absolute;
  left: 0;
  color: var(--red);
  font: 3rem/1 var(--font-heading);
}
