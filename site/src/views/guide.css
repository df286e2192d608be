.guide { display: flex; flex-direction: column; gap: 0.9rem }

/* The steps differ in height, and the page shouldn't jump between them. */
.step { display: grid; align-content: start; justify-items: center; gap: 0.6rem; min-height: 10.5rem; text-align: center }
.step:focus { outline: none }
.step :global(> p) { max-width: 27rem; margin: 0; text-wrap: balance }

footer { display: grid; justify-items: center; color: var(--muted-foreground); font-size: 0.875rem; text-align: center }
