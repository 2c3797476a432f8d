.best { display: grid; margin-top: 1.75rem; grid-template-columns: repeat(auto-fit, minmax(min(20rem, 100%), 1fr)); overflow: hidden; border: 1px solid var(--border); border-radius: var(--radius); background: var(--card) }
.stack { --gap: 0.8rem; justify-content: center; padding: 1.5rem }
.eyebrow { color: var(--primary-text); font-size: 0.8rem; font-weight: 650; letter-spacing: 0.06em; text-transform: uppercase }
h2 { font-family: var(--font-heading); font-size: 1.7rem }
.best:has(:global(.very-broad)) { grid-template-columns: minmax(0, 1fr) }
.tray { max-height: 32rem; border-radius: 0 }
.tray :global(.drawing) { max-height: 19rem }
