@import "stet/look";

/* Fired clay, on warm grays. */
@palette { color: #a8502a; gray: warm }

:root { --font-heading: "Iowan Old Style", "Palatino Linotype", Palatino, Georgia, serif }

.account-link { display: flex; text-decoration: none }
.person { flex-wrap: wrap }
.person > div { min-width: 12rem }
.person > .row { --gap: 0.25rem }

.sign-in { width: 100%; max-width: 24rem; margin-inline: auto }
.signed-out { visibility: hidden }
.sign-in-again { width: 26rem; border: 0; background: none; box-shadow: none }
.sign-in-again[open] { display: grid; gap: 1rem }
.sign-in-again > .row { order: -1 }
.sign-in-again::backdrop { background: var(--background) }
fieldset[name=code] { display: contents }
