.tools { --gap: 0.15rem }

@media (min-width: 48rem) {
  .tools { flex-wrap: wrap }
  .tool { flex: 1 0 100%; justify-content: flex-start }
}

@media (max-width: 26rem) {
  .tools { --gap: 0px }
  .tool { padding-inline: 0.45rem }
}
