@import "stet/look";

@palette { color: #b8366a; gray: warm }

:root {
  --radius: 10px;
  --font-heading: "Iowan Old Style", "Palatino Linotype", Palatino, Georgia, "Liberation Serif", serif;
  --petal: #fdf1f4;
  --sky: #e8f1f8;
  --bark: #5d4037;
  --leaf-ink: #456b1f;
  --leaf-tint: #e2efcc;
  --blossom-ink: #a82a5d;
  --blossom-tint: #fbd9e5;
}

@media screen and (prefers-color-scheme: dark) {
  :root {
    --petal: #22171b;
    --sky: #1c2430;
    --bark: #b89b8d;
    --leaf-ink: #b9d98c;
    --leaf-tint: #34421f;
    --blossom-ink: #f6a5c3;
    --blossom-tint: #552438;
  }
}

h1 { font-size: 2.25rem; line-height: 1.1 }
h2 { font-family: var(--font-heading); font-size: 1.5rem }
h3 { font-size: 1.1rem }

/* Each stage keeps its own colors wherever it's drawn. */
.stage-first { --stage-ink: var(--leaf-ink); --stage-tint: var(--leaf-tint) }
.stage-full { --stage-ink: var(--blossom-ink); --stage-tint: var(--blossom-tint) }

.shell.side > header { background: var(--petal) }

@media print {
  .screen-only { display: none !important }
}
