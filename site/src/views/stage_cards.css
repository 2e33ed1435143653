.stage-cards {
  display: grid;
  grid-template-columns: repeat(auto-fit, minmax(min(17rem, 100%), 1fr));
  gap: 1rem;
}

.stage-card {
  display: grid;
  align-content: start;
  gap: 0.6rem;
  padding: 1.1rem 1.25rem;
  border: 1px solid var(--stage-tint);
  border-radius: 14px;
  background: color-mix(in srgb, var(--stage-tint) 28%, var(--background));
  break-inside: avoid;
  print-color-adjust: exact;
}

header { display: flex; margin: 0; align-items: baseline; justify-content: space-between; color: var(--stage-ink) }
h2 { color: inherit; font: 600 0.8rem var(--font-sans); letter-spacing: 0.08em; text-transform: uppercase }
p { margin: 0 }
.range { font: 600 2rem/1.1 var(--font-heading) }
.likely { color: var(--stage-ink); font-weight: 600 }

.days { display: flex; gap: 4px; margin: 0 0 1.1rem; padding: 0; list-style: none }

.days li {
  position: relative;
  display: grid;
  flex: 0 1 2.5rem;
  place-items: center;
  height: 2.25rem;
  margin: 0;
  border-radius: 8px;
  color: var(--muted-foreground);
}

.days .possible { background: var(--stage-tint); color: var(--stage-ink) }
.days .visited { box-shadow: inset 0 0 0 1.5px currentColor; font-weight: 600 }
.days .many { flex-basis: 8rem }
.days small { position: absolute; top: 105%; color: inherit; font-size: 0.7rem; font-weight: 400 }
