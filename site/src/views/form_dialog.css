h2 { margin: 0 }
footer { justify-content: flex-end }
.delete { margin-inline-end: auto; color: var(--destructive) }

/* A dialog is drawn beside its button, and would otherwise take on a centered block's style. */
form { color: var(--foreground); text-align: start }
