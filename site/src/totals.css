.safe { --tone: var(--safe) }
.at-risk { --tone: var(--at-risk) }
.rework { --tone: var(--rework) }

.totals { display: grid; gap: 1rem }
dl { display: grid; grid-template-columns: repeat(3, 1fr); gap: 1rem }
dt { font-weight: 500; color: var(--foreground) }
dd { margin: 0; color: var(--muted-foreground); font-size: .875em }
.figure { color: var(--foreground); font-size: clamp(1.25rem, 4vw, 2rem); font-weight: 650; line-height: 1.25; letter-spacing: -.02em; white-space: nowrap }
dt::before, .legend li::before { content: ""; display: inline-block; width: .625em; height: .625em; margin-inline-end: .4em; border-radius: 50%; background: var(--tone) }

.bar { display: flex; gap: 2px; height: .75rem; border-radius: 1rem; overflow: hidden }
.bar:empty { background: var(--secondary) }
.bar > div { min-width: 3px; background: var(--tone) }

/* Work that's at risk is hatched, as something not yet solid. */
.bar > .at-risk { background-image: repeating-linear-gradient(135deg, transparent 0 5px, #fff5 5px 9px) }

.legend { display: flex; flex-wrap: wrap; gap: .25rem 1rem; padding: 0; list-style: none; font-size: .875em; color: var(--muted-foreground) }
.legend li { margin: 0 }
