.file {
  display: grid;
  grid-template-columns: repeat(auto-fit, minmax(min(24rem, 100%), 1fr));
  gap: 2.25rem 3.5rem;
}

.across { grid-column: 1 / -1 }

h2 { margin: 0 0 0.9rem; font-size: 1.6rem }
h3 { margin: 0; font-size: 1.12rem }
p { margin: 0 }

.story { margin-bottom: 0.8rem; font: 1.17rem/1.55 var(--font-heading) }

.claims { display: grid; gap: 0.55rem; margin: 0; padding-left: 1.4rem }
.claims li { margin: 0 }
.claims small { display: block; color: var(--muted-foreground) }

.people {
  --portrait-size: 3.75rem;
  display: grid;
  grid-template-columns: repeat(auto-fit, minmax(14rem, 1fr));
  gap: 0.9rem;
  margin: 0;
  padding: 0;
}

.people li {
  display: grid;
  grid-template: auto 1fr / auto 1fr;
  gap: 0.75rem;
  margin: 0;
  padding: 1rem;
}

.people div { align-self: center }

.rules { columns: 24rem; column-gap: 2rem; margin: 0 -0.75rem; padding: 0; list-style: none }
.rules li { margin: 0; padding: 0.7rem 0.75rem; border-radius: var(--radius); break-inside: avoid; outline: none }
.rules li[aria-current="true"] { background: var(--highlight) }
.rules span { color: var(--red) }
.rules p { margin-top: 0.2rem }

.rules small {
  display: block;
  margin-top: 0.5rem;
  padding-left: 0.6rem;
  border-left: 2px solid var(--edge);
  color: var(--muted-foreground);
  font-style: italic;
}
