@import "stet/look";

/* The build works out the page's colors from this one. `stet doc PAGE-PARTS.look` has the other settings, and the classes. */
@palette { color: #0b5c8a }

.sign-in { width: 100%; max-width: 24rem; margin-inline: auto }
.signed-out { visibility: hidden }
.sign-in-again { width: 26rem; border: 0; background: none; box-shadow: none }
.sign-in-again[open] { display: grid; gap: 1rem }
.sign-in-again > .row { order: -1 }
.sign-in-again::backdrop { background: var(--background) }
fieldset[name=code] { display: contents }

.whoami { flex-wrap: nowrap; justify-content: space-between }
.whoami > a { display: flex; align-items: center; gap: .6rem; min-width: 0; color: inherit; text-decoration: none }
.side-by-side { display: grid; grid-auto-flow: column; grid-auto-columns: 1fr; gap: 1rem; align-items: start }
.capitalized { text-transform: capitalize }
.narrow-section > * { max-width: 36rem }

/* A title with a quieter line under it. */
.titled { display: grid; gap: .1rem; min-width: 0; overflow-wrap: anywhere }
.titled small { color: var(--muted-foreground); font-weight: 400 }

.top { align-items: start }
.finder { max-width: 32rem }
.finder input { width: 100% }
.tiles { display: grid; grid-template-columns: repeat(auto-fill, minmax(14rem, 1fr)); gap: .75rem; padding: 0; list-style: none }
.tiles li { display: grid; margin: 0 }
.tiles a { align-content: start; padding: 1rem; color: inherit; text-decoration: none }
.tiles a:hover { border-color: var(--primary) }

/* What the app makes of a quantity. Amber is kept for those that look like a mix-up. */
:root { --held: light-dark(#d97706, #f5a524) }
.notice { display: grid; justify-items: start; gap: .5rem; padding: .8rem 1rem; border-radius: var(--radius); background: var(--muted) }
.notice.odd { background: color-mix(in oklab, var(--held) 14%, var(--card)) }
.notice h3 { font-size: 1.15rem }

.spread { justify-content: space-between }
.row:empty { display: none }
.amount strong { font-size: 1.35rem; font-weight: 650 }
.amount small { color: var(--muted-foreground); font-size: .875rem; white-space: nowrap }
.remark { font-style: italic; overflow-wrap: anywhere }

.held-cards { display: grid; grid-template-columns: repeat(auto-fill, minmax(min(100%, 24rem), 1fr)); gap: 1rem; padding: 0; list-style: none }
.held-cards > li { margin: 0; align-content: start; border-top: 3px solid var(--held) }
.orders > li { display: grid; grid-template-columns: 1fr 14rem 11rem; gap: .4rem 1rem }
.orders > li > .row { justify-content: end }
.orders .amount strong { font-size: 1.05rem }
.order-title a { color: inherit; font-weight: 600; text-decoration: none }
.order-title a:hover { text-decoration: underline }
nav .badge { margin-inline-start: auto }

@media (max-width: 60rem) {
  .orders > li { grid-template-columns: 1fr auto }
  .orders > li > :first-child { grid-column: 1 / -1 }
}
.badges { display: inline-flex; gap: .35rem }
