@import "stet/look";

@palette { color: #0f766e; gray: warm }

:root {
  --radius: 12px;
  --font-size: 16px;
  --font-heading: "Iowan Old Style", "Palatino Linotype", Palatino, Georgia, serif;
  --paper: light-dark(#fbf5e9, #181613);
}

html, body { background: var(--paper) }

h1, h2, h3 { margin: 0; font-family: var(--font-heading); font-weight: 700; letter-spacing: -0.01em }
h1 { font-size: 2rem }
h2 { font-size: 1.6rem; line-height: 1.15 }

.panel {
  min-width: 0;
  padding: clamp(1rem, 2.5vw, 1.4rem);
  border: 1px solid var(--border);
  border-radius: 22px;
  background: var(--card);
}

button.big { min-height: 3rem; padding-inline: 1.4rem; font-size: 1.1rem }

/* A position has the same color wherever it appears. */
[data-position="dial_up"] { --hue: #e8603c }
[data-position="dial_down"] { --hue: #e09b00 }
[data-position="crown_down"] { --hue: #2f7de1 }
[data-position="crown_left"] { --hue: #9160e0 }
[data-position="crown_up"] { --hue: #e0529c }
[data-position="crown_right"] { --hue: #0fa3b1 }

@media print {
  .screen-only { display: none !important }
  .panel { padding-inline: 0; border: 0 }

  /* The chart's dots and band are backgrounds, which a printer would otherwise leave out. */
  html, body { background: none; print-color-adjust: exact }
  html { font-size: 75% }
  :root { --font-size: 12px }
}
