figure { margin: 0.5rem 0 0; break-inside: avoid; print-color-adjust: exact }

svg {
  display: block;
  width: calc(100% - 3.75rem);
  height: 13rem;
  margin: 1.5rem 1rem 2.25rem 2.75rem;
  overflow: visible;
}

text { fill: var(--muted-foreground); font-size: 0.75rem }
circle { fill: var(--bark); stroke: var(--background); stroke-width: 2 }

.window { fill: var(--stage-tint); opacity: 0.8 }
.rule { stroke: var(--border) }
.threshold line { stroke: var(--stage-ink); opacity: 0.5 }
.threshold text { fill: var(--stage-ink) }
.event-mark line { stroke: var(--input); stroke-dasharray: 4 4 }
.guess { stroke: var(--bark); stroke-width: 2; stroke-dasharray: 0 6; stroke-linecap: round }
.skipped { stroke: var(--bark); stroke-width: 6; stroke-linecap: round; opacity: 0.3 }

figcaption { display: flex; flex-wrap: wrap; gap: 0.25rem 1.25rem; color: var(--muted-foreground); font-size: 0.8rem }

.key::before {
  content: "";
  display: inline-block;
  width: 0.9em;
  height: 0.9em;
  margin-inline-end: 0.4em;
  border-radius: 3px;
  background: var(--stage-tint);
  vertical-align: -0.1em;
}
