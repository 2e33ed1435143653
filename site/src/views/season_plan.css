.season-plan { --gap: 0.4rem; min-width: 0; overflow-wrap: anywhere }
h4, p, dl, dd { margin: 0 }
dl { display: grid; gap: 0.25rem }
dl > div { display: flex; flex-wrap: wrap; align-items: baseline; gap: 0 0.75rem; padding: 0.35rem 0.6rem; border-radius: var(--radius); background: var(--stage-tint) }
dt { min-width: 5.5rem; color: var(--stage-ink); font-weight: 600 }
legend { font-weight: 600 }
.clash { min-width: 0; margin: 0.4rem 0 0 }
