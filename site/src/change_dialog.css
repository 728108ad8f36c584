.cost { display: grid; grid-template-columns: 1fr auto; gap: .25rem 1rem; margin: 0 }
dt { font-size: 1em; color: var(--foreground) }
dd { margin: 0; text-align: end; font-weight: 600; font-variant-numeric: tabular-nums }
