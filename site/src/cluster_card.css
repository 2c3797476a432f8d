.cluster-card { display: grid; grid-template: 1fr auto / minmax(0, 1fr); overflow: hidden; border: 1px solid var(--border); border-radius: var(--radius); background: var(--card); color: inherit; text-decoration: none }
.cluster-card:hover { border-color: var(--primary-text) }
.cluster-card.flagged { border-color: var(--alarm) }
.cluster-card .tray { min-height: 12.5rem; max-height: 28rem; border-radius: 0 }
.cluster-card :global(.drawing) { max-height: 11rem }
.cluster-card :global(.drawing.broad) { max-height: 20rem }
.caption { display: flex; align-items: center; justify-content: space-between; gap: 0.5rem; padding: 0.75rem 1rem }
.caption :is(h3, p) { margin: 0 }
