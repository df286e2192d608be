form { display: grid; grid-template-columns: auto 1fr 1fr auto; align-items: end; gap: 0.5rem; width: 100%; max-width: 27rem; text-align: start }
button { align-self: end }
label { min-width: 0; font-size: 0.875rem }
input { width: 100%; font-variant-numeric: tabular-nums }
input, button[type="button"] { height: 3rem; font-size: 1.3rem }

@media (width < 30rem) {
  form { grid-template-columns: auto 1fr 1fr }
  .primary { grid-column: 1 / -1; justify-self: stretch }
}
