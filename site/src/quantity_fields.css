.count { font-size: 1.5rem; font-weight: 600; height: 3.25rem; max-width: 11rem }

.units { display: grid; grid-template-columns: repeat(3, 1fr); gap: .6rem; border: 0; padding: 0; margin: 0 }
.units label {
  position: relative; display: grid; grid-template-columns: none; justify-items: center; align-content: start; gap: .15rem;
  padding: .9rem .4rem; text-align: center; cursor: pointer;
  border: 1px solid var(--input); border-radius: var(--radius);
}
.units label:hover { background: var(--muted) }
.units label:has(:checked) {
  border-color: var(--primary); box-shadow: inset 0 0 0 1px var(--primary);
  background: color-mix(in oklab, var(--primary) 9%, var(--card));
}
.units label:has(:focus-visible) { outline: 2px solid var(--ring); outline-offset: 2px }

/* The whole tile is the radio button. */
.units input { position: absolute; inset: 0; width: 100%; height: 100%; margin: 0; opacity: 0; cursor: pointer }
.units small { grid-column: auto }
.units :global(svg) { width: 1.75rem; height: 1.75rem; color: var(--primary-text) }

.verdict:empty { display: none }
