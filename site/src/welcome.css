.welcome { display: grid; grid-template-columns: repeat(auto-fit, minmax(min(100%, 24rem), 1fr)); min-height: 100dvh; max-width: none; padding: 0 }
.pitch, .entrance { display: grid; align-content: center; gap: 1rem; padding: clamp(1.25rem, 6vw, 5rem) }
.pitch { background: var(--hull); color: var(--foreground); font-size: 1.1rem }
.pitch p { max-width: 28rem; margin: 0 }
.pitch :global(svg) { width: 3rem; height: 3rem; color: var(--held) }
.name { font-size: clamp(1.75rem, 3.4vw, 2.6rem); font-weight: 700; line-height: 1.1 }
