h2 { margin-bottom: 0.75rem; font-family: var(--font-heading); font-size: 1.4rem }
