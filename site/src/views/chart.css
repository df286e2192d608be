.chart { font-size: 0.95rem; font-variant-numeric: tabular-nums }

/* The current round's lines use these too, so that every track starts and ends at the same place. */
.chart :global(.line) { display: grid; grid-template-columns: 5.8rem minmax(0, 1fr) 6rem; align-items: center; column-gap: 0.9rem; min-height: 2.5rem }
.chart :global(.figures) { display: grid; grid-template-columns: 3.2rem 1fr; text-align: end }
.chart :global(.spread) { text-align: end }

.axis { padding-bottom: 0.2rem; font-size: 0.8rem }
.axis > * { align-self: end }
.labels { position: relative; height: 2.4rem }
.labels > * { position: absolute; translate: -50% 0 }
.labels span { bottom: 0 }
.labels b { color: var(--success) }

.axis, .earlier, .divider { color: var(--muted-foreground) }
.divider { margin: 0; padding: 0.45rem 0; border-block: 1px dashed var(--input); font-size: 0.85rem; text-align: center; overflow-wrap: anywhere }
.earlier :global(.track) { min-height: 4rem; padding-block: 0.3rem }
.earlier :global(.band) { opacity: 0.45 }
.no-history { margin: 0; padding: 1.2rem; border: 1px dashed var(--input); border-radius: 14px; color: var(--muted-foreground); font-size: 0.9rem; text-align: center }
.zoom { font-size: 0.9rem }

.key { display: flex; flex-wrap: wrap; justify-content: center; column-gap: 1.4rem; margin: 0; color: var(--muted-foreground); font-size: 0.85rem }
.key span::before { content: ""; display: inline-block; width: 0.75rem; height: 0.75rem; margin-inline-end: 0.4rem; border-radius: 50%; background: currentColor; vertical-align: -0.08rem }
.key [data-kind="next_day"]::before { border-radius: 1px; transform: rotate(45deg) scale(0.85) }

@media (width < 36rem) {
  .chart { font-size: 0.8rem }
  .chart :global(.line) { grid-template-columns: 3rem minmax(0, 1fr) 2.6rem; column-gap: 0.7rem; line-height: 1.2 }
  .chart :global(.figures) { grid-template-columns: 1fr }
  .axis { font-size: 0.7rem }
}
