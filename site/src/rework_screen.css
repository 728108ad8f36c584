.rework { display: grid; gap: .75rem; padding: 0; list-style: none }
.rework > li { --gap: .875rem; margin: 0 }
.row { --gap: 1.25rem }
.row hgroup { flex: 1 1 14rem }
h2 { font-size: 1.0625rem }
.redone { background: var(--muted) }
.redone h2 { color: var(--muted-foreground); text-decoration: line-through }

.wrong-guess { display: grid; gap: .375rem; justify-items: start; padding-inline-start: .875rem; border-inline-start: 3px solid var(--rework) }
dl { display: grid; grid-template-columns: auto 1fr; align-items: baseline; gap: .125rem 1rem; margin: 0 }
dt, del { color: var(--muted-foreground) }
dd { margin: 0 }
