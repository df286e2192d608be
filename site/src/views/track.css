.track { position: relative; display: flex; flex-direction: column; justify-content: center; align-self: stretch }
.tick, .stretch { position: absolute }
.tick { inset-block: 0; border-left: 1px solid var(--border) }
.zero { border-color: var(--input) }
.band { inset-block: 0; border-inline: 2px solid var(--success-mark); background: color-mix(in oklab, var(--success-mark) 16%, transparent) }

.dot {
  position: relative;
  z-index: 1;
  width: 1.4rem;
  height: 1.4rem;
  border: 2px solid var(--card);
  border-radius: 50%;
  background: var(--hue);
  translate: -50% 0;
}

/* Pale dots share a line, each a little below the last, so that equal rates don't hide each other. */
.pale {
  width: 0.85rem;
  height: 0.85rem;
  margin-block: -0.15rem;
  border: 1px solid color-mix(in oklab, var(--hue) 65%, var(--card));
  background: color-mix(in oklab, var(--hue) 35%, var(--card));
}

.diamond:not(.off-left, .off-right) { border-radius: 2px; transform: rotate(45deg) scale(0.85) }

.trail { border-top: 2px dotted var(--hue) }
.landing { position: absolute; width: 1.05rem; height: 1.05rem; border: 3px solid var(--hue); border-radius: 50%; background: var(--card); translate: -50% 0 }
.track:has(.diamond) :is(.trail, .landing) { margin-bottom: 1.4rem }

.off-left, .off-right { border-radius: 0 }
.off-left { clip-path: polygon(0 50%, 100% 0, 100% 100%) }
.off-right { clip-path: polygon(100% 50%, 0 0, 0 100%) }
.diamond.off-left { clip-path: polygon(0 50%, 100% 0, 55% 50%, 100% 100%) }
.diamond.off-right { clip-path: polygon(100% 50%, 0 0, 45% 50%, 0 100%) }

@media (prefers-reduced-motion: no-preference) {
  .dot:not(.pale) { animation: land 0.5s cubic-bezier(0.3, 1.5, 0.6, 1) }
}

@keyframes land { from { translate: -50% -2.5rem; scale: 2; opacity: 0 } }
