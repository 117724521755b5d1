.running,
.sheets,
.side {
  display: grid;
  grid-template-columns: minmax(0, 1fr);
  align-items: start;
  gap: 1rem 2rem;
}

@media (width >= 68rem) {
  .sheets {
    grid-template: auto 1fr / minmax(0, 1fr) 24rem;
  }

  .side {
    grid-row: span 2;
  }
}

.nothing {
  display: grid;
  justify-items: center;
  gap: 0.75rem;
  max-width: 30rem;
  margin: 2rem auto 0;
  padding: 2rem 1.5rem;
  border-radius: var(--radius);
  background: var(--paper);
  box-shadow: 0 1px 2px #0002;
  text-align: center;

  :global(svg) {
    width: 2rem;
    height: 2rem;
    color: var(--primary-text);
  }
}

h2,
p {
  margin: 0;
}

.private {
  color: var(--muted-foreground);
  font-size: 0.85rem;
  text-align: center;
}
