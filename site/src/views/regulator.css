svg { display: block; width: 100%; stroke-linecap: round; stroke-linejoin: round }
text { fill: #27313f; font-size: 18px; font-weight: 700; text-anchor: middle }

.plate { fill: #6f8296; stroke: #f7c548; stroke-width: 6 }
.balance { fill: none; stroke: #ffd873; stroke-width: 5 }
.screws { stroke-width: 7; stroke-dasharray: 4 20.6; stroke-linecap: butt }
.hairspring { fill: none; stroke: #17335c; stroke-width: 1.2 }
.cock { fill: #eef2f6; stroke: #4b5a6b }
.mark { stroke: #27313f; stroke-width: 1.4 }
.lever { fill: #2a5b9e; stroke: #2a5b9e; stroke-width: 1.5 }
.jewel { fill: #e02d5b; stroke: #f2b93b; stroke-width: 2 }
.arrow { fill: none; stroke: white; stroke-width: 3 }
.mirrored { scale: -1 1 }

@media (prefers-reduced-motion: no-preference) {
  .balance { animation: rock 0.8s ease-in-out infinite alternate }
  .nudging { animation: nudge 2.4s cubic-bezier(0.3, 0, 0, 1) infinite }
}

@keyframes rock { from { rotate: -70deg } to { rotate: 70deg } }
@keyframes nudge { from { rotate: 0deg } }
