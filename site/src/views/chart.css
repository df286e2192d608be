.chart { font-size: 0.95rem; font-variant-numeric: tabular-nums }

.line { display: grid; grid-template-columns: 5.8rem minmax(0, 1fr) 6rem; align-items: center; column-gap: 0.9rem; min-height: 2.5rem }
.position > :first-child { padding-inline-start: 0.4rem; border-inline-start: 4px solid var(--hue); line-height: 1.15; white-space: nowrap }

.figures { display: grid; grid-template-columns: 3.2rem 1fr; text-align: end }
.spread { text-align: end }
.beyond { color: var(--destructive); text-decoration: underline dotted; text-underline-offset: 0.25em }

.axis { align-items: end; padding-bottom: 0.2rem; color: var(--muted-foreground); font-size: 0.8rem }
.labels { position: relative; height: 2.4rem }
.labels > * { position: absolute; translate: -50% 0 }
.labels span { bottom: 0 }
.labels b { color: var(--success) }

.cluster, .earlier, .divider { color: var(--muted-foreground) }
.too-wide { color: var(--destructive) }
.bracket { height: 0.6rem; border: 2px solid; border-top: 0; border-radius: 0 0 5px 5px }

.divider { margin: 0; padding: 0.45rem 0; border-block: 1px dashed var(--input); font-size: 0.85rem; text-align: center; overflow-wrap: anywhere }
.earlier { min-height: 4rem }
.earlier :global(.band) { opacity: 0.45 }
.zoom { font-size: 0.9rem }

@media (width < 36rem) {
  .chart { font-size: 0.8rem }
  .line { grid-template-columns: 3rem minmax(0, 1fr) 2.6rem; column-gap: 0.7rem; line-height: 1.2 }
  .position > :first-child { white-space: normal }
  .figures { grid-template-columns: 1fr }
  .axis { font-size: 0.7rem }
}
