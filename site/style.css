@import "stet/look";

/* Fired clay, on warm grays. */
@palette { color: #a8502a; gray: warm }

:root {
  --font-heading: "Iowan Old Style", "Palatino Linotype", Palatino, Georgia, serif;
  --alarm: light-dark(#b91c2c, #ff8a8a);
}

/* Each status has one color, in drawings and in words. */
.is-joined { --status-color: light-dark(#1f5c4d, #4fc3a1) }
.is-doubtful { --status-color: light-dark(#1d62b4, #7db8ff) }
.is-disputed { --status-color: light-dark(#8b2fb0, #dda0f7) }
.is-failed { --status-color: var(--alarm) }
.is-untried { --status-color: var(--muted-foreground) }

/* The line across the crack between two sherds, in a drawing and in its key. */
.bridge { fill: none; stroke: light-dark(var(--status-color), oklch(from var(--status-color) 0.52 0.15 h)); stroke-width: 7; stroke-linecap: round; pointer-events: none }
.bridge.is-doubtful { stroke-width: 8; stroke-dasharray: 0 9.6 }
.bridge.is-disputed { stroke-linecap: butt; stroke-width: 13; stroke-dasharray: 3.5 2.4 }
.bridge.is-failed { stroke-width: 2.5; stroke-linecap: butt; stroke-dasharray: 7 7 }
.bridge.suspect { --status-color: var(--alarm) }
.bridge.is-joined.arch { stroke-width: 3 }
.bridge.is-doubtful.arch { stroke-width: 5.5; stroke-dasharray: 0 8 }
.bridge.is-disputed.arch { stroke-width: 6 }

/* The sand tray that a drawing lies in. */
.tray { display: flex; overflow: auto; padding: 0.75rem; border-radius: var(--radius); background: light-dark(#f4ece0, #2a231d) }
.columns > div:has(> .cluster-card .broad) { flex-basis: 100% }

.sherd-tag { min-width: 2.4rem; padding: 0.2rem 0.55rem; border-radius: 0.6rem 0.25rem 0.7rem 0.3rem; background: #e9bd9b; color: #35180a; font-weight: 650; text-align: center; text-decoration: none }
a.sherd-tag:hover { background: #dc9a6c }
.sherd-tags { max-width: none; --gap: 0.4rem }

/* On a tablet, the bar only has room for all of its links without their icons. */
@media (48rem < width < 66rem) {
  .shell > header > nav svg { display: none }
  .shell > header > nav a { padding-inline: 0.4rem }
}

.account-link { display: flex; text-decoration: none }
.person { flex-wrap: wrap }
.person > div { min-width: 12rem }
.person > .row { --gap: 0.25rem }

.sign-in { width: 100%; max-width: 24rem; margin-inline: auto }
.signed-out { visibility: hidden }
.sign-in-again { width: 26rem; border: 0; background: none; box-shadow: none }
.sign-in-again[open] { display: grid; gap: 1rem }
.sign-in-again > .row { order: -1 }
.sign-in-again::backdrop { background: var(--background) }
fieldset[name=code] { display: contents }

.sherd-card { display: flex; align-items: baseline; gap: 0.6rem; min-width: 0 }
.sherd-card p { margin: 0; overflow-wrap: anywhere }
.sherd-card .sherd-tag { flex: none }
.vessel-name { font-weight: 650; overflow-wrap: anywhere }
.pair-link { font-weight: 650; white-space: nowrap }
.fit-status, .dispute-count { background: color-mix(in srgb, var(--status-color) 14%, var(--card)); color: var(--status-color) }
.trials h2 { color: var(--status-color) }
.trials li p { margin: 0; overflow-wrap: anywhere }
.withdrawn-failure { margin: 0; overflow-wrap: anywhere }
.withdrawn-failure svg { display: inline; margin-inline-end: 0.3em; vertical-align: -0.15em }
.question { margin-block: 0.3rem }
.question p { margin: 0.15rem 0 0; overflow-wrap: anywhere }

.field-pair { display: grid; grid-template-columns: 1fr 1fr; gap: 1rem }
.description { font-size: 1.1rem; overflow-wrap: anywhere }
textarea.lines { min-height: 0 }
textarea.pasted { min-height: 8rem; max-height: 24rem; font-family: ui-monospace, monospace }
