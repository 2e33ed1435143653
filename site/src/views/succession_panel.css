.proposal { margin-bottom: 2.5rem }

.verdict {
  display: grid;
  gap: 0.5rem;
  margin-bottom: 1rem;
  padding: 1.25rem;
  border-radius: 14px;
  background: var(--warning-soft);
  --tone: var(--warning);
}

.verdict-recommended { background: var(--success-soft); --tone: var(--success) }
.verdict-mismatched { background: var(--destructive-soft); --tone: var(--destructive) }

h2 { margin: 0; font-size: 1.15rem }
strong { color: var(--tone); font: 600 2rem/1.1 var(--font-heading) }
p { margin: 0 }
ul { display: flex; flex-wrap: wrap; gap: 0.5rem; margin: 0.25rem 0 0; padding: 0; list-style: none }
li { margin: 0; padding: 0.2rem 0.75rem; border-radius: 1rem; background: var(--background); color: var(--warning) }
.standing-inside { color: var(--success) }
.standing-outside { color: var(--destructive) }
