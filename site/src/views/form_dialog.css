h2 { margin: 0 }
footer { justify-content: flex-end }
.delete { margin-inline-end: auto; color: var(--destructive) }
