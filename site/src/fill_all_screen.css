h1 { overflow-wrap: anywhere }
.trolley { max-width: 48rem }
.trolley > li { display: grid; grid-template-columns: 2rem 1fr 1.5fr; gap: .4rem .75rem; align-items: baseline }
.supply { font-weight: 600; overflow-wrap: anywhere }
/* The look cuts a list's small print off at one line. */
.trolley :global(.placed) { white-space: normal }

@media (max-width: 40rem) {
  .trolley > li { grid-template-columns: 2rem 1fr }
  .trolley > li > :global(.plan) { grid-column: 2 }
  .changes { order: -1; flex-basis: 100% }
}
