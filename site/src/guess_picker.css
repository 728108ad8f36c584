fieldset { display: grid; gap: .5rem }
.candidate { display: flex; align-items: center; gap: .75rem; padding: .5rem .75rem; border: 1px solid var(--border); border-radius: var(--radius); cursor: pointer }
.candidate:has(:checked) { border-color: var(--ring); background: var(--selected) }
.candidate-text { display: grid; gap: .125rem; font-weight: 400; white-space: normal }
.candidate-text small { color: var(--muted-foreground) }
.candidate-text > span { display: flex; flex-wrap: wrap; align-items: baseline; gap: .25rem .5rem }
:global([role=option]) .candidate-text { padding-block: .375rem }
.search { display: grid; gap: .25rem }
.search small { color: var(--muted-foreground) }
.more { display: block; padding: .375rem .5rem }
