main { display: grid; grid-template-columns: minmax(0, 1fr); gap: 1rem; max-width: 80rem; margin-inline: auto; padding: 0.9rem clamp(0.6rem, 2vw, 1.5rem) 3rem }

header { display: flex; flex-wrap: wrap; align-items: center; gap: 0.5rem 0.75rem }
hgroup { display: grid; flex: 1 1 16rem; gap: 0; min-width: 0 }
h1 { font-size: 1.5rem; overflow-wrap: anywhere }
h1 .badge { font-family: var(--font-sans); vertical-align: middle }
.limits { margin: 0; color: var(--muted-foreground); font-size: 0.9rem }
.limits span { white-space: nowrap }
.tools { display: flex; flex-wrap: wrap; justify-content: end; gap: 0.4rem; margin-inline-start: auto }

.halves { display: grid; grid-template-columns: minmax(0, 5fr) minmax(0, 7fr); gap: 1rem }

@media print, (width < 60rem) {
  .halves { grid-template-columns: minmax(0, 1fr) }
}
