.cluster-card { display: block; overflow: hidden; border: 1px solid var(--border); border-radius: var(--radius); background: var(--card); color: inherit; text-decoration: none }
.cluster-card:hover { border-color: var(--primary-text) }
.cluster-card.flagged { border-color: var(--alarm) }
.cluster-card .tray { height: 12.5rem; border-radius: 0 }
.caption { display: flex; align-items: center; justify-content: space-between; gap: 0.5rem; padding: 0.75rem 1rem }
.caption :is(h3, p) { margin: 0 }
