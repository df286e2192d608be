.position > :first-child { padding-inline-start: 0.4rem; border-inline-start: 4px solid var(--hue); line-height: 1.15 }

.cluster { color: var(--muted-foreground) }
.too-wide { color: var(--destructive) }
.bracket { height: 0.6rem; border: 2px solid; border-top: 0; border-radius: 0 0 5px 5px }

.trial { padding-block: 0.5rem }
.trial label { font: inherit }
.trial p { grid-column: 1 / -1; margin: 0.2rem 0 0; color: var(--muted-foreground); text-align: center }

/* A thumb's middle stops half a thumb short of each end, so the slider overhangs by that much. */
.trial input { width: calc(100% + 16px); max-width: none; margin-inline: -8px }

@media (width >= 36rem) {
  .current .line.position { min-height: 2.9rem }
  .position > :first-child { white-space: nowrap }
}

/* A phone has the numbers in one column. With next-day ones there, a rule runs under each position,
   and its numbers get a bar in its color. */
@media (width < 36rem) {
  .has-next-day .position { border-bottom: 1px solid var(--input) }
  .has-next-day .readings { display: grid; gap: 0.2rem; margin-block: 0.6rem; margin-inline-start: -0.5rem; padding-inline-end: 0.25rem; border-inline-end: 4px solid var(--hue) }
}

/* With no slider beside them, the rings of a slide that she's only trying would pass for advice. */
@media print {
  .trying :global(:is(.landing, .trail)) { display: none }
}
