.tools { --gap: 0.15rem }

@media (min-width: 48rem) {
  .tools { flex-wrap: wrap }
  .tool { flex: 1 0 100%; justify-content: flex-start }
}

/* On a phone the trees are in a bar along the bottom, which scrolls once they don't all fit. */
@media (width < 48rem) {
  nav { overflow-x: auto }
  nav a { flex: 1 0 auto; padding-inline: 0.5rem }
}

@media (max-width: 26rem) {
  .tools { --gap: 0px }
  .tool { padding-inline: 0.45rem }
}
