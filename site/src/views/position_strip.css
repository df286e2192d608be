.strip { display: grid; grid-auto-flow: column; grid-auto-columns: minmax(0, 1fr); column-gap: 0.35rem }

button {
  display: grid;
  grid-row: span 4;
  grid-template-rows: subgrid;
  justify-content: center;
  align-items: start;
  min-width: 0;
  padding: 0.35rem 0.1rem;
  border: 2px solid var(--border);
  border-bottom: 4px solid var(--hue);
  border-radius: 12px;
  line-height: 1.25;
  text-align: center;
}

span { font-size: 0.78rem }
small { color: var(--muted-foreground); font-size: 0.7rem; line-height: 1.1 }
.next-day { display: grid; grid-row: 4 }
.next-day span { color: var(--muted-foreground); font-size: 0.7rem }
b { font-variant-numeric: tabular-nums }
.timed, button:enabled:hover { background: color-mix(in oklab, var(--hue) 15%, var(--card)) }
button[aria-current] { border-color: var(--hue) }
