.question {
  display: grid;
  gap: 0.5rem;
  padding: 0.5rem 1.25rem;
  border-radius: 14px;
  outline: none;
  background: var(--muted);
}

.question.open { padding-block: 1rem; background: var(--warning-soft) }
h2 { margin: 0; color: var(--warning); font-size: 1.2rem }
p { margin: 0 }
.open button:not(:hover) { background: var(--background) }
