.tools { --gap: 0.15rem }

@media (min-width: 48rem) {
  /* The trees scroll, so that the buttons stay in view. The padding is room for a focus ring. */
  nav { min-height: 0; margin: -0.25rem; padding: 0.25rem; overflow-y: auto }
  nav a { flex: none }
  .tools { flex-wrap: wrap; padding-top: 0.5rem; border-top: 1px solid var(--border) }
  .tool { flex: 1 0 100%; justify-content: flex-start }
}

/* On a phone the trees are in a bar along the bottom, which scrolls once they don't all fit. */
@media (width < 48rem) {
  nav { overflow-x: auto }
  nav a { flex: 1 0 auto; padding-inline: 0.5rem }
}

@media (max-width: 26rem) {
  .tools { --gap: 0px }
  .tool { padding-inline: 0.45rem }
}
