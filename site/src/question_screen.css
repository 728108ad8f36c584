.answer { display: grid; gap: .375rem; padding: 1rem 1.25rem; border-radius: var(--radius); background: var(--destructive-soft) }
.answer.confirmed { background: var(--success-soft) }
.answer h2 { margin: 0; font-size: 1.25rem }
