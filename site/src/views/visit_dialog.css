.counts {
  display: grid;
  grid-template-columns: repeat(auto-fit, minmax(5.5rem, 1fr));
  align-items: start;
  gap: 0.75rem;
}

.counts input { width: 100%; font-size: 1.25rem }
