[role="timer"] { font-size: 4.6rem; font-weight: 700; font-variant-numeric: tabular-nums; line-height: 1 }
