.options { display: grid; gap: .5rem; padding: 0; list-style: none }
li { display: flex; align-items: center; gap: .75rem; padding: .625rem .875rem; border: 1px solid var(--border); border-radius: var(--radius) }
li > div { flex: 1; min-width: 0; display: grid; gap: .125rem }
li p { display: flex; flex-wrap: wrap; align-items: baseline; gap: .25rem .625rem; padding-inline-start: 1.7rem }
li p > :global(.option-text) { margin-inline-start: -1.7rem }
.guessed { border-color: var(--ring); border-style: dashed; background: var(--selected) }
.chosen { border-color: var(--safe); border-style: solid; background: var(--success-soft) }
small { padding-inline-start: 1.7rem; color: var(--muted-foreground) }
.link { align-self: start; justify-self: start; font-size: .875em }
.guessed :global(button) { background: var(--card); box-shadow: inset 0 0 0 1px var(--ring) }
:is(.guessed, .chosen) .badge { background: var(--card) }
li > :global(button) { flex: none }
.own-cost { padding: 0 }
