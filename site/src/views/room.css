main {
  display: grid;
  grid-template: "table" "stage" "lectern" "notes" "record" / minmax(0, 1fr);
  gap: 0.75rem;
  max-width: 104rem;
  margin-inline: auto;
  padding: 0.75rem;
}

.table { grid-area: table; display: flex; flex-direction: column; overflow: clip }
.stage { grid-area: stage; display: flex; flex-direction: column; overflow: clip }
.lectern { grid-area: lectern; display: flex; flex-direction: column; gap: 0.7rem; padding: 0.75rem; outline: none }
.notes { grid-area: notes; display: flex; flex-direction: column; gap: 0.3rem; padding: 0.75rem }
.record { grid-area: record; display: flex; flex-direction: column; min-height: 24rem; overflow: clip }

.invitation { margin: 2rem auto; max-width: 22rem; color: var(--muted-foreground); font: italic 1.2rem/1.4 var(--font-heading); text-align: center }

@media (min-width: 52rem) {
  main { grid-template: "table stage" auto "notes lectern" 1fr "record record" / 19.5rem minmax(0, 1fr) }
}

@media (min-width: 74rem) {
  main {
    grid-template:
      "table stage record" auto
      "notes lectern record" 1fr
      / minmax(20rem, 1fr) minmax(0, 2fr) minmax(19rem, 1.05fr);
    min-height: calc(100dvh - 3.25rem);
  }

  .record { position: sticky; top: 0.75rem; max-height: calc(100dvh - 4.75rem) }
}
