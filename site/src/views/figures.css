.beyond { color: var(--destructive); text-decoration: underline dotted; text-underline-offset: 0.25em }
