@import "stet/look";

@palette { color: #b8366a; gray: warm }

:root {
  --radius: 10px;
  --font-heading: "Iowan Old Style", "Palatino Linotype", Palatino, Georgia, "Liberation Serif", serif;
  --petal: light-dark(#fdf1f4, #2c1d23);
  --bark: light-dark(#5d4037, #a88b7d);
}

h1 { font-size: 2.25rem; line-height: 1.1 }
h2 { font-size: 1.35rem }
h3 { font-size: 1.1rem }

/* Each stage keeps its own colors wherever it's drawn. */
.stage-first {
  --stage-ink: light-dark(#456b1f, #b9d98c);
  --stage-tint: light-dark(#e2efcc, #34421f);
}

.stage-full {
  --stage-ink: light-dark(#a82a5d, #f6a5c3);
  --stage-tint: light-dark(#fbd9e5, #552438);
}

.shell.side > header { background: var(--petal) }

@media print {
  .screen-only { display: none !important }
}
