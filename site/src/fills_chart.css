.fills { margin: 0; display: grid; gap: .75rem; font-size: .875rem }
ol { display: grid; grid-template-columns: auto 1fr auto; column-gap: .75rem; margin: 0; padding: 0; list-style: none }
li { display: grid; grid-column: 1 / -1; grid-template-columns: subgrid; align-items: center; margin: 0 }
.when, figcaption { color: var(--muted-foreground) }
.number { text-align: end }
.this, .this .when { font-weight: 650; color: var(--foreground) }

.track { position: relative; padding-block: .45rem }
.bar {
  display: block; height: .9rem; min-width: 1px; border-radius: 3px; transition: width .25s;
  background: color-mix(in oklab, var(--primary) 55%, var(--card));
}
.this .bar { background: var(--primary) }
.over .bar { background: var(--held) }
.runs-off { clip-path: polygon(0 0, calc(100% - .7rem) 0, 100% 50%, calc(100% - .7rem) 100%, 0 100%) }

.limit, .limit-key { border-left: 1.5px solid var(--foreground) }
.limit { position: absolute; inset-block: 0; transition: left .25s }
.limit-key { margin-inline-end: .5rem }
