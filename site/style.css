@import "stet/look";

/* The build works out the page's colors from this one. `stet doc PAGE-PARTS.look` has the other settings, and the classes. */
@palette { color: #0b5c8a }

.sign-in { width: 100%; max-width: 24rem; margin-inline: auto }
.signed-out { visibility: hidden }
.sign-in-again { width: 26rem; border: 0; background: none; box-shadow: none }
.sign-in-again[open] { display: grid; gap: 1rem }
.sign-in-again > .row { order: -1 }
.sign-in-again::backdrop { background: var(--background) }
fieldset[name=code] { display: contents }

.whoami { flex-wrap: nowrap; justify-content: space-between }
.whoami > a { display: flex; align-items: center; gap: .6rem; min-width: 0; color: inherit; text-decoration: none }
.side-by-side { display: grid; grid-auto-flow: column; grid-auto-columns: 1fr; gap: 1rem; align-items: start }
.capitalized { text-transform: capitalize }
.narrow-section > * { max-width: 36rem }

/* A title with a quieter line under it. */
.titled { display: grid; gap: .1rem; min-width: 0; overflow-wrap: anywhere }
.titled small { color: var(--muted-foreground); font-weight: 400 }
