main { display: flex; flex-direction: column; gap: 1.75rem; max-width: 78rem; margin-inline: auto; padding: 1.25rem 1rem }

header { display: flex; flex-wrap: wrap; gap: 1rem 1.5rem; align-items: center; padding: 1.25rem 1.5rem }
header > div { flex: 1 1 20rem }

header img {
  width: 6.5rem;
  height: 6.5rem;
  border: 3px solid var(--brass);
  border-radius: 50%;
  background: #376554;
  object-fit: cover;
  object-position: top;
}

header .actions { display: grid; flex: none; gap: 0.4rem }

h2 { margin: 0; font-size: 1.45rem }
p { margin: 0 }
section { display: grid; grid-template-columns: minmax(0, 1fr); gap: 0.55rem }

.score { margin-bottom: 0.3rem; font-size: clamp(1.6rem, 3vw, 2.2rem); line-height: 1.15; outline: none; scroll-margin-top: 20rem }
.remark { font: italic 1.12rem/1.4 var(--font-heading) }

.analysis { display: grid; gap: 1.75rem; align-items: start }
.foundations { display: grid; gap: 0.55rem }

.supposition { position: sticky; bottom: 1rem; z-index: 2; align-self: center }

.supposition:has(p) {
  display: flex;
  flex-wrap: wrap;
  gap: 0.5rem 1rem;
  align-items: center;
  padding: 0.6rem 0.7rem 0.6rem 1.1rem;
  border-radius: 10px;
  background: var(--baize);
  box-shadow: 0 4px 18px #0006;
  color: var(--cream);
}

@media (min-width: 62rem) {
  .analysis { grid-template-columns: 2fr 3fr }
}

@media (min-width: 62rem) and (min-height: 42rem) {
  .findings { position: sticky; top: 1rem }
}
