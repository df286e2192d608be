.case { fill: var(--metal) }
.crown { fill: var(--crown) }
.knurl { stroke: #fff9; stroke-width: 2.5; stroke-linecap: round }

.dial { fill: #fffaf0; stroke: #d9981f; stroke-width: 4 }
.hour { stroke: #b9ab92; stroke-width: 3; stroke-linecap: round }
.hour.quarter { stroke: #27313f; stroke-width: 5 }
.twelve { fill: #27313f; font: 700 23px var(--font-heading); text-anchor: middle }
.second-hand { stroke: #e0483a; stroke-width: 1.5; stroke-linecap: round }
.nose { fill: #e0483a }

/* The face turns against the case, so that it stays upright. */
.face { rotate: calc(-1 * var(--turn)); transition: rotate var(--turning-time) ease-in-out }
.face path { fill: none; stroke: #27313f; stroke-width: 4.5; stroke-linecap: round; stroke-linejoin: round }
.face .hands { stroke: #2a5b9e; stroke-width: 6.5 }
.face .grin { fill: #e0483a }
.cheek { fill: #ffc4b5 }
.open-eye ellipse { fill: #27313f }
.open-eye circle { fill: white }

.plate { fill: #8494a5; stroke: #d9981f; stroke-width: 4 }
.bridge { fill: #e4eaf0; stroke: #66778a; stroke-width: 1.5 }
.wheel { fill: #f2b93b; stroke: #d9981f; stroke-width: 6; stroke-dasharray: 3.7 }
.screw { fill: #2a5b9e }
.jewel { fill: #e02d5b; stroke: #f2b93b; stroke-width: 2 }
.balance { fill: none; stroke: #ffd873; stroke-width: 5 }
.hairspring { stroke: #1c3f70; stroke-width: 1.5 }

@media (prefers-reduced-motion: no-preference) {
  .second-hand { animation: sweep 60s steps(300) infinite }
  .balance { animation: swing 0.6s ease-in-out infinite alternate }
  .open-eye { animation: blink 5s infinite }
}

@keyframes sweep { to { rotate: 360deg } }
@keyframes swing { from { rotate: -110deg } to { rotate: 110deg } }
@keyframes blink { 0%, 95%, 100% { scale: 1 1 } 97.5% { scale: 1 0.1 } }
