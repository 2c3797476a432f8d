figure { display: grid; gap: 0.6rem; margin: 0 }
.tray { --height: min(28rem, 85vw); display: block; height: var(--height); padding: 0 }
.tray :global(.drawing) { max-height: var(--height); padding: 0.75rem }
.key { display: inline-flex; align-items: center; gap: 0.35rem }
.key svg { width: 1.7rem; height: 1rem }
