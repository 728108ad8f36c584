.picked { padding: .75rem .875rem; border-radius: var(--radius); background: var(--selected); font-weight: 500 }
