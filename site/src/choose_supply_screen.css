.finder { max-width: 32rem }
.finder :global(input) { width: 100% }
.tiles { display: grid; grid-template-columns: repeat(auto-fill, minmax(16rem, 1fr)); gap: .75rem; margin-top: 1.5rem; padding: 0; list-style: none }
.tiles li { display: grid; margin: 0 }
.tiles a { align-content: start; padding: 1rem; color: inherit; text-decoration: none }
.tiles a:hover { border-color: var(--primary) }
.tiles .known { background: color-mix(in srgb, var(--primary) 7%, var(--card)) }
