.count { font-size: 1.5rem; font-weight: 600; height: 3.25rem; max-width: 11rem }

.units { display: grid; grid-template-columns: repeat(3, 1fr); gap: .6rem; border: 0; padding: 0; margin: 0 }
.units label {
  position: relative; display: grid; grid-template-columns: none; justify-items: center; align-content: start; gap: .15rem;
  padding: .9rem .4rem; text-align: center; cursor: pointer;
  border: 1px solid var(--input); border-radius: var(--radius);
}
.units label:hover { background: var(--muted) }
.units label:has(:checked) {
  border-color: var(--primary); box-shadow: inset 0 0 0 1px var(--primary);
  background: color-mix(in oklab, var(--primary) 9%, var(--card));
}
.units input { position: absolute; top: .5rem; left: .5rem; margin: 0 }
.units small { grid-column: auto }
.units svg { width: 1.75rem; height: 1.75rem; color: var(--primary-text) }

.verdict:empty { display: none }
