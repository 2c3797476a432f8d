.case { --gap: 2rem }
.case > .stack { --gap: 0.9rem }
h2 { margin-bottom: 0.75rem; font-family: var(--font-heading); font-size: 1.4rem }
