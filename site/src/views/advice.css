.advice { display: grid; gap: 0.2rem; padding: 0.9rem 1.1rem; border-radius: 14px; background: var(--secondary) }
small { font-size: 0.78rem; font-weight: 700; letter-spacing: 0.08em; text-transform: uppercase }
h2 { color: var(--tone, inherit); font-size: 1.9rem }
h2, p { margin: 0 }

.advice[data-tone="primary"] { --tone: var(--primary) }
.advice[data-tone="danger"] { --tone: var(--destructive); background: var(--destructive-soft) }
.advice[data-tone="warning"] { --tone: var(--warning); background: var(--warning-soft) }
.advice[data-tone="success"] { --tone: var(--success); background: var(--success-soft) }
