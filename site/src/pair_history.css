.standing { display: grid; justify-items: start; gap: 0.4rem; padding: 1rem; border-radius: var(--radius); background: color-mix(in srgb, var(--status-color) 9%, var(--card)) }
.standing p { margin: 0 }
.meaning { font-size: 1.05rem; font-weight: 600 }

.timeline p { margin: 0.15rem 0; overflow-wrap: anywhere; white-space: pre-line }
.superseded { color: var(--muted-foreground) }
.superseded strong { text-decoration: line-through }
.ruling:not(.superseded) strong { color: var(--primary-text) }
.withdrawal { margin-top: 0.4rem; padding-inline-start: 0.6rem; border-inline-start: 2px solid var(--border) }
