.work-hours { display: inline-grid; justify-items: end; font-weight: 550; font-variant-numeric: tabular-nums; white-space: nowrap }
.work-hours small { font-weight: 400; color: var(--muted-foreground) }
del { color: var(--muted-foreground) }
.logged-at, .deleted-at { display: block; font-weight: 400; color: var(--muted-foreground) }

.chips { display: inline-flex; flex-wrap: wrap; gap: .25rem; vertical-align: middle }
.basis { display: inline-flex; align-items: center; gap: .2rem; padding: 0 .4rem; border: 1px solid var(--border); border-radius: .375rem; font-size: .8125rem; color: var(--foreground); text-decoration: none; white-space: nowrap; position: relative }
.basis:hover { background: var(--secondary) }
.basis :global(svg) { width: .8rem; height: .8rem; color: var(--warning) }
.confirmed :global(svg) { color: var(--success) }
.wrong :global(svg) { color: var(--destructive) }

.added { display: inline-flex; flex-wrap: wrap; align-items: center; border: 1px dashed var(--input); border-radius: .375rem }
.added .basis { border: 0 }
.added :global(.added-later) { padding-inline: .125rem .4rem }
.added-later { font-size: .8125rem; color: var(--muted-foreground) }
.added-later time { white-space: nowrap }
.added-later button { font: inherit; color: inherit; text-decoration: underline dotted; text-underline-offset: .2em }
