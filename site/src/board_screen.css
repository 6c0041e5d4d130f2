.held-cards { display: grid; grid-template-columns: repeat(auto-fill, minmax(min(100%, 24rem), 1fr)); gap: 1rem; margin-top: .75rem; padding: 0; list-style: none }
.held-cards > li { margin: 0; align-content: start; border-color: var(--held) }
.orders > li { display: grid; grid-template-columns: 1fr 14rem 11rem; gap: .4rem 1rem }
.orders > li > .row { justify-content: end }

@media (max-width: 60rem) {
  .orders > li { grid-template-columns: 1fr auto }
  .orders > li > :global(.order-title) { grid-column: 1 / -1 }
}
