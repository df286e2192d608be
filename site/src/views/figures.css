.beyond { color: var(--destructive); text-decoration: underline dotted; text-underline-offset: 0.25em }

.uncounted { color: var(--muted-foreground) }
.uncounted small { display: block; line-height: 1.1; white-space: normal }
