.scene {
  --tilt: 6deg;
  --swivel: -14deg;
  --lift: -6cqw;
  --flip: 0deg;
  --turn: 0deg;
  --turning-time: 1.1s;
  position: relative;
  width: 100%;
  aspect-ratio: 1;
  container-type: inline-size;
  overflow: clip;
  user-select: none;
}

[data-position^="dial"] { --tilt: 54deg; --swivel: 0deg; --lift: -3cqw }
[data-position="dial_down"] { --flip: 180deg }
[data-position="crown_down"] { --turn: 90deg }
[data-position="crown_left"] { --turn: 180deg }
[data-position="crown_up"] { --turn: 270deg }
[data-position="crown_right"] { --turn: 360deg }

.scene > *, .holder, .watch svg { position: absolute; inset: 0; width: 100%; height: 100% }
.space { perspective: 260cqw }

.holder, .watch { transform-style: preserve-3d; transition: transform var(--turning-time) ease-in-out }
.holder { transform: translateY(var(--lift)) rotateX(var(--tilt)) rotateY(var(--swivel)) }
.watch { position: absolute; inset: 12%; transform: rotateY(var(--flip)) rotateZ(var(--turn)) }

.pad { position: absolute; inset: 17%; border-radius: 50%; background: #0d6b64 }
.pad:has(+ .watch) { background: #2aa99c }

.front, .back { --metal: #f7c548; --crown: #e0483a }
.edge { --metal: #c98a1b; --crown: #ab2e23 }
.front { transform: translateZ(5cqw) }
.back { transform: rotateY(180deg) translateZ(5cqw) }

.halo {
  fill: color-mix(in oklab, var(--hue) 13%, var(--card));
  stroke: color-mix(in oklab, var(--hue) 26%, var(--card));
  stroke-width: 3;
  transition: fill var(--turning-time), stroke var(--turning-time);
}

.ring { fill: none; stroke: var(--hue); stroke-width: 3; stroke-linecap: round; rotate: -90deg; transform-origin: center; transition: stroke-dasharray 0.4s }
.post { fill: #8494a5 }
.foot { fill: #4b5a6b; stroke: #4b5a6b; stroke-width: 2; stroke-linejoin: round }

.winding { fill: none; stroke: #e0483a; stroke-width: 1.8; stroke-linecap: round; stroke-linejoin: round }
.flourishes text { fill: var(--hue); font-weight: 700 }
.flourishes path { fill: #f2a90f }

@media (prefers-reduced-motion: no-preference) {
  .winding, .flourishes > * { animation: twinkle 1.2s ease-in-out infinite alternate }
  .flourishes > :nth-child(even) { animation-delay: -1.2s }
}

@media (prefers-reduced-motion: reduce) {
  .scene { --turning-time: 0s }
}

@keyframes twinkle { to { opacity: 0.3 } }
