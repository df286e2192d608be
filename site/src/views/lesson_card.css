button { display: grid; align-content: start; justify-content: stretch; gap: 0.2rem; text-align: start; transition: translate 0.15s }
button:hover { border-color: var(--primary); translate: 0 -3px }
b { margin-top: 0.7rem; font: 700 1.3rem var(--font-heading) }

svg { width: 100%; border-radius: 12px; background: var(--paper) }
rect { fill: color-mix(in oklab, var(--success-mark) 16%, transparent); stroke: var(--success-mark); stroke-width: 3 }
circle { fill: var(--hue) }
