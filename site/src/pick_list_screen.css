h2 { overflow-wrap: anywhere }
.picks > li { display: grid; grid-template-columns: 1fr 1fr 13rem; gap: .6rem 1.5rem; align-items: start; break-inside: avoid }
.picks > li > .row { justify-content: end }
/* The look cuts a list's small print off at one line. */
.picks small { white-space: normal }
.location { display: flex; align-items: center; gap: .25rem }

@media screen {
  .paper-only { display: none }
}

@media screen and (max-width: 60rem) {
  .picks > li { grid-template-columns: 1fr }
}

@media print {
  .picks > li { grid-template-columns: 1fr 1fr }
  .screen-only { display: none }
}
