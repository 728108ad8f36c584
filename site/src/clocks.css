.clock { display: grid; grid-template-columns: auto 1fr; align-items: center; column-gap: .625rem; margin-top: .375rem; padding: .5rem .75rem; border-radius: var(--radius); background: var(--warning-soft); line-height: 1.3 }
.clock:first-child { margin-top: 1rem }
.clock :global(svg) { grid-row: span 2; color: var(--warning) }
.clock strong { font-variant-numeric: tabular-nums }
.clock small { color: var(--muted-foreground) }
.clock.night { background: #24214d; color: #fff }
.clock.night :global(svg), .clock.night small { color: #c7c4f5 }
