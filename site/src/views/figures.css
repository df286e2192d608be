.beyond { color: var(--destructive); text-decoration: underline dotted; text-underline-offset: 0.25em }
.drift { color: var(--muted-foreground); font-size: 0.875em }

.uncounted { color: var(--muted-foreground) }
.uncounted:not(:last-child) { margin-bottom: 0.4rem }
.uncounted small { display: block; line-height: 1.1; white-space: normal }
