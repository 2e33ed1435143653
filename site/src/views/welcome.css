.example {
  justify-content: space-between;
  margin-bottom: 1.25rem;
  padding: 0.4rem 1rem;
  border-radius: var(--radius);
  background: var(--petal);
}

.welcome { display: grid; justify-items: center; gap: 1rem; max-width: 32rem; margin: 12vh auto 0 }
h1, p { margin: 0; text-align: center }
