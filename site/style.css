@import "stet/look";

/* The build works out the page's colors from this one. */
@palette { color: #0b5c8a }

/* Amber marks what needs someone to look at it. */
:root { --held: light-dark(#f0a500, #f5b432); --hull: #0c2d48; --font-size: 15px }

/* ## The frame */

.shell > header { background: var(--hull); color: var(--foreground); --muted-foreground: #bccddb }
.shell > header nav { background: var(--hull) }
.shell > header nav a[aria-current] { background: #ffffff1f }
.shell > header nav .badge { margin-inline-start: auto; background: var(--held); color: var(--hull); font-weight: 700 }
.brand { font-size: .9375rem }
.whoami { flex-wrap: nowrap; justify-content: space-between }
.whoami > a { display: flex; align-items: center; gap: .6rem; min-width: 0; color: inherit; text-decoration: none }
.flow > section { border-top: 1px solid var(--border) }
.flow > .alert { max-width: none }
.flow > .columns { margin-top: 1.5rem }

/* The look keeps messages above a phone's bottom bar only if the shell is directly in the body. */
@media screen and (max-width: 48rem) {
  :root { --look-bottom-bar: calc(3.5rem + env(safe-area-inset-bottom)) }
}

/* A trolley's report has no button but its ×. It stays, so a screen has to scroll clear of it. */
.toast > button:empty { display: none }

@media screen {
  main.under-report { padding-bottom: 14rem }
}

/* ## Signing in */

.sign-in { width: 100%; max-width: 24rem; margin-inline: auto }
.signed-out { visibility: hidden }
.sign-in-again { width: 26rem; border: 0; background: none; box-shadow: none }
.sign-in-again[open] { display: grid; gap: 1rem }
.sign-in-again > .row { order: -1 }
.sign-in-again::backdrop { background: var(--background) }
fieldset[name=code] { display: contents }

/* ## Small parts */

.side-by-side { display: grid; grid-auto-flow: column; grid-auto-columns: 1fr; gap: 1rem; align-items: start }
.narrow-section > * { max-width: 36rem }
.capitalized { text-transform: capitalize }
.top { align-items: start }
.spread { justify-content: space-between }
.row:not(:has(*)) { display: none }
.badges { display: inline-flex; gap: .35rem }

/* A title with a quieter line under it. */
.titled { display: grid; gap: .1rem; min-width: 0; overflow-wrap: anywhere }
.titled small { color: var(--muted-foreground); font-weight: 400 }

/* ## Orders */

.order-title a { color: inherit; font-weight: 600; text-decoration: none }
.order-title a:hover { text-decoration: underline }
.amount strong { font-size: 1.35rem; font-weight: 650 }
.amount small { color: var(--muted-foreground); font-size: .875rem; white-space: nowrap }
.list .amount strong { font-size: 1.05rem }
.remark { font-style: italic; overflow-wrap: anywhere }

/* What the app makes of a quantity. */
.notice { display: grid; justify-items: start; gap: .5rem; padding: .9rem 1rem; border-radius: var(--radius); background: var(--muted) }
.notice > * { margin: 0 }
.notice h3 { font-size: 1.15rem }
.notice.odd { background: color-mix(in srgb, var(--held) 17%, var(--card)) }
.notice button:not(.primary) { background: var(--card); box-shadow: inset 0 0 0 1px var(--input) }
