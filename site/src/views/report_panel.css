.paper { display: grid; grid-template-columns: minmax(0, 1fr); gap: 0.75rem }
header { display: flex; align-items: center; justify-content: space-between; gap: 1rem; margin-bottom: 0.5rem }
h2 { font-size: 1.8rem }
h3 { margin: 1rem 0 0; font: 600 1.25rem var(--font-heading); break-after: avoid }
ul, p { margin: 0 }
.made-up > li:first-child { font-weight: 700 }

@media screen and (min-width: 48rem) {
  .paper {
    padding: 2.5rem;
    border: 1px solid var(--border);
    box-shadow: 0 8px 30px rgb(60 20 30 / 8%);
  }
}
