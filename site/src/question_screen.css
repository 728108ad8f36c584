.answers { display: grid; gap: .5rem; padding: 0; list-style: none }
.answer { display: grid; margin: 0; gap: .375rem; padding: 1rem 1.25rem; border-radius: var(--radius); background: var(--destructive-soft) }
.answer.confirmed { background: var(--success-soft) }
.answer.changed { background: var(--selected) }
.answer h2 { margin: 0; font-size: 1.25rem }
.answer .badge { background: var(--card) }
.answer.replaced { padding-block: .625rem; background: var(--muted) }
.answer.replaced h2 { font-size: 1rem; color: var(--muted-foreground) }

/* The look would cut this line short, and hide the marks on its guesses. */
.list small { white-space: normal }
