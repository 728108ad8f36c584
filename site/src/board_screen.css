.ranking { display: grid; gap: .75rem; padding: 0; list-style: none }
h3 { font-size: 1.0625rem; text-wrap: pretty }
h3 a { color: inherit; text-decoration: none }
h3 a:hover { text-decoration: underline }
.proceeding { display: flex; flex-wrap: wrap; align-items: baseline; gap: .25rem .625rem }

.ranking > li { display: grid; grid-template-columns: 6.75rem minmax(0, 1fr); gap: 1.25rem; align-items: start }
.ranking .stack { --gap: .75rem }
.stake { display: grid; line-height: 1.25 }
.stake strong { font-size: 1.5rem; font-variant-numeric: tabular-nums; letter-spacing: -.02em; color: var(--warning); white-space: nowrap }
.stake small, .stake.idle strong { color: var(--muted-foreground) }
.gauge { height: .375rem; margin-top: .5rem; border-radius: 1rem; background: var(--secondary); overflow: hidden }
.gauge > div { height: 100%; background: var(--at-risk) }

.last-comment { display: flex; gap: .5rem; align-items: center; padding: .375rem .625rem; border-radius: var(--radius); background: var(--muted); color: inherit; font-size: .875em; text-decoration: none }
.last-comment:hover { background: var(--secondary) }
.last-comment > div { flex: 1; width: 0 }
.excerpt { overflow: hidden; text-overflow: ellipsis; white-space: nowrap }

@media (max-width: 40rem) {
  .ranking > li { grid-template-columns: minmax(0, 1fr); gap: .75rem }
  .stake { grid-template-columns: auto auto 1fr; gap: .5rem; align-items: baseline }
}
