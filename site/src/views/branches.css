.branches {
  display: grid;
  grid-template-columns: repeat(auto-fit, minmax(min(9.5rem, 100%), 1fr));
  gap: 1rem;
  padding: 0;
  list-style: none;
}

.branch {
  display: grid;
  grid-template-columns: 1fr auto;
  align-items: center;
  gap: 0.25rem;
  margin: 0;
  padding: 0.75rem 1rem;
  border-radius: 14px;
  background: linear-gradient(var(--sky), var(--muted));
  overflow-wrap: anywhere;
}

.sketch { grid-column: 1 / -1 }
.uncounted .sketch { filter: grayscale(1); opacity: 0.35 }
small { display: block }

.replay { display: flex; align-items: center; gap: 0.75rem }
.replay input { width: 11rem }
.replay span { min-width: 5rem; color: var(--muted-foreground) }

@media (max-width: 40rem) {
  .replay { flex: 1 0 100%; order: 1 }
  .replay input { flex: 1 }
}
