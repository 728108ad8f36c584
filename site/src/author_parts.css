button { font: inherit; color: inherit; text-align: start; white-space: normal; text-decoration: underline dotted; text-underline-offset: .2em }
.address { font-weight: 400; color: var(--muted-foreground) }
