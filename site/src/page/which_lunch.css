.which {
  display: grid;
  gap: 0.75rem;
  max-width: 30rem;
  margin: 2rem auto;
  padding: 1.25rem 1.5rem 1.5rem;
  border: 1px solid var(--border);
  border-radius: var(--radius);
  background: var(--paper);
}

h2,
p {
  margin: 0;
}
