.tools { --gap: 0.15rem }

@media (min-width: 48rem) {
  .tool { flex: 1 0 100%; justify-content: flex-start }
}
