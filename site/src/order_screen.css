.trail { margin: 0; padding: 0; list-style: none }
.trail li { position: relative; margin: 0 0 0 .3rem; padding: 0 0 1rem 1.1rem; border-left: 2px solid var(--border) }
.trail li:last-child { padding-bottom: 0; border-color: transparent }
.trail li::before {
  content: ""; position: absolute; left: -6px; top: .4rem;
  width: 10px; height: 10px; border-radius: 50%; background: var(--primary);
}
