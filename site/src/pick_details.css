.plan { gap: .25rem }
/* The look cuts a list's small print off at one line. */
.plan small { white-space: normal }
.opening, .caution { font-size: .875rem; font-weight: 550 }
.packs { display: flex; flex-wrap: wrap; gap: .4rem }
.packs strong {
  display: inline-flex; align-items: center; gap: .4rem; padding: .2rem .6rem; border-radius: var(--radius);
  background: color-mix(in oklab, var(--primary) 10%, var(--card));
}
