/* The table takes its background from this. */
.logbook { --background: var(--card) }
