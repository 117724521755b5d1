.cards {
  display: grid;
  grid-template-columns: repeat(auto-fill, minmax(min(100%, 16.5rem), 1fr));
  gap: 1rem;
}

.share {
  display: flex;
  flex-direction: column;
  overflow: hidden;
  border-radius: var(--radius);
  background: var(--paper);
  box-shadow: 0 1px 2px #0002;
  font-size: 0.875rem;
  break-inside: avoid;
  overflow-wrap: anywhere;
}

header {
  display: flex;
  align-items: center;
  gap: 0.5rem;
  padding: 0.625rem 0.875rem;
  background: var(--tint);
}

h3 {
  flex: 1;
  margin: 0;
  font: 650 1rem var(--font-sans);
}

.standing {
  white-space: nowrap;
}

.owed {
  font-size: 1.3rem;
}

.owed,
dd {
  font-variant-numeric: tabular-nums;
  white-space: nowrap;
}

dl {
  display: grid;
  gap: 0.15rem;
  margin: 0;
  padding: 0.625rem 0.875rem;

  div {
    display: flex;
    justify-content: space-between;
    gap: 0.75rem;
  }
}

dt,
dd {
  margin: 0;
  color: inherit;
  font-size: inherit;
  font-weight: 400;
}

small {
  color: var(--muted-foreground);
}

.saving {
  color: var(--saving);
}

.spared {
  margin: -0.25rem 0.875rem 0.5rem;
  color: var(--claim);
  font-size: 0.8rem;
}

footer {
  display: flex;
  align-items: center;
  justify-content: space-between;
  min-height: 2.5rem;
  margin-top: auto;
  padding: 0 0.875rem;
  border-top: 1.5px dashed var(--border);
  color: var(--muted-foreground);

  :global(label) {
    font-size: inherit;
  }
}
