.when { display: inline-grid }
.when small { color: var(--muted-foreground) }
strong { font-weight: 550 }
.outcome { display: inline-flex; flex-wrap: wrap; gap: .25rem }

.latest li > div { display: grid; gap: .25rem }
.latest a { color: var(--muted-foreground); text-decoration: none }
.latest a:hover { text-decoration: underline }
.latest small { display: flex; flex-wrap: wrap; align-items: center; gap: .25rem .5rem }
