@import "stet/look";

@palette { color: #b8366a; gray: warm }

:root {
  --radius: 10px;
  --font-heading: "Iowan Old Style", "Palatino Linotype", Palatino, Georgia, "Liberation Serif", serif;
  --petal: #fdf1f4;
  --sky: #e8f1f8;
  --bark: #5d4037;
  --leaf-ink: #456b1f;
  --leaf-tint: #e2efcc;
  --blossom-ink: #a82a5d;
  --blossom-tint: #fbd9e5;
}

@media screen and (prefers-color-scheme: dark) {
  :root {
    --petal: #22171b;
    --sky: #1c2430;
    --bark: #b89b8d;
    --leaf-ink: #b9d98c;
    --leaf-tint: #34421f;
    --blossom-ink: #f6a5c3;
    --blossom-tint: #552438;
  }
}

h1 { font-size: 2.25rem; line-height: 1.1 }
h2 { font-family: var(--font-heading); font-size: 1.5rem }
h3 { font-size: 1.1rem }

/* Each stage keeps its own colors wherever it's drawn. */
.stage-first { --stage-ink: var(--leaf-ink); --stage-tint: var(--leaf-tint) }
.stage-full { --stage-ink: var(--blossom-ink); --stage-tint: var(--blossom-tint) }

.shell.side > header { background: var(--petal) }

main > header { margin-bottom: 0.75rem }
h1, h2, p, label, .paper > ul { overflow-wrap: anywhere }

.panel { display: grid; grid-template-columns: minmax(0, 1fr); gap: 1.25rem; margin-top: 0; padding-top: 0.25rem }
.panel section { margin-top: 1rem }
.panel section > header { display: flex; flex-wrap: wrap; align-items: center; gap: 0.75rem; margin-bottom: 0.75rem }
.panel section > header > h2 { flex: 1 0 auto; margin: 0 }

@media screen {
  .print-only { display: none !important }
}

@media print {
  .screen-only { display: none !important }

  /* A grid doesn't grow when a visit moves to the next sheet, so what follows would overprint it. */
  .panel, .panel > article.paper { display: block }
  .panel > :not(.screen-only) + *, .paper > * + * { margin-top: 1.25rem !important }
  .paper > h3 + * { margin-top: 0.75rem !important }

  /* Paper can't scroll, so the visits' columns have to share its width. */
  .visits :is(th, td) { padding-inline: 0.3rem; font-size: 0.8rem; white-space: normal }
  .visits thead th { min-width: 2.6rem; overflow-wrap: anywhere }
  .visits .wrap { min-width: 6rem; overflow-wrap: anywhere }

  /* If they can't, each visit is a block: its day and finding, each count under its name, its note. */
  .visits.crowded :is(table, tbody) { display: block }
  .visits.crowded :is(thead, td:has(button), td:empty) { display: none }

  .visits.crowded tbody tr {
    display: grid;
    grid-template-columns: repeat(6, minmax(0, 1fr));
    gap: 0.3rem 0;
    padding-block: 0.5rem;
    border-bottom: 1px solid var(--border);
    break-inside: avoid;
  }

  .visits.crowded td { height: auto; padding-block: 0; border: 0; text-align: start; overflow-wrap: anywhere; break-inside: avoid }
  .visits.crowded :is(.day, .share, .finding) { order: -1; font-weight: 600 }
  .visits.crowded .share::after { content: " open" }
  .visits.crowded .finding { grid-column: 3 / -1 }
  .visits.crowded .wrap { grid-column: 1 / -1; max-width: none }
  .visits.crowded .numeric:not(.share)::before { content: attr(data-label) ":"; display: block; color: var(--muted-foreground) }
}
