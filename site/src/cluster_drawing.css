figure { display: grid; gap: 0.6rem; margin: 0 }
.tray { display: block; height: min(28rem, 85vw); padding: 0 }
.tray :global(.drawing) { width: 100%; height: 100%; padding: 1.5rem }
.key { display: inline-flex; align-items: center; gap: 0.35rem }
.key svg { width: 1.7rem; height: 1rem }
