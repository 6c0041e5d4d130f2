.picks > li { display: grid; grid-template-columns: 1fr 1fr 13rem; gap: .6rem 1.5rem; align-items: start; break-inside: avoid }
.picks > li > .row { justify-content: end }
/* The look cuts a list's small print off at one line. */
.picks small { white-space: normal }
.location { display: flex; align-items: center; gap: .25rem }
.plan { gap: .25rem }
.opening, .caution { font-size: .875rem; font-weight: 550 }
.packs { display: flex; flex-wrap: wrap; gap: .4rem }
.packs strong {
  display: inline-flex; align-items: center; gap: .4rem; padding: .2rem .6rem; border-radius: var(--radius);
  background: color-mix(in oklab, var(--primary) 10%, var(--card));
}

@media screen {
  .paper-only { display: none }
}

@media screen and (max-width: 60rem) {
  .picks > li { grid-template-columns: 1fr }
}

@media print {
  .picks > li { grid-template-columns: 1fr 1fr }
  .screen-only { display: none }
}
