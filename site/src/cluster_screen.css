.columns { --gap: 2rem }
.side { --gap: 1.5rem }
.side :global(h2) { margin-bottom: 0.25rem }

.flag { display: grid; gap: 0.4rem; padding: 1rem 1.25rem; border: 1px solid var(--alarm); border-radius: var(--radius); background: color-mix(in srgb, var(--alarm) 7%, var(--card)) }
.flag h2 { color: var(--alarm) }
.flag :is(h2, p, ul) { margin: 0 }

.rim-total { --gauge-size: 6.5rem; display: flex; align-items: center; gap: 1rem }
.share { white-space: nowrap }
.joins { max-width: none; --gap: 0.4rem 1.1rem }
.flag, .awaiting-sherds h2 { overflow-wrap: anywhere }
