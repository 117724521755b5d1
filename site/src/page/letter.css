.letter {
  padding: 0.875rem 1.125rem 1.125rem;
  border-radius: var(--radius);
  background: var(--paper);
  box-shadow: 0 1px 2px #0002;

  :global(button.small:not(.primary, .ghost, :hover)) {
    background: var(--choice);
  }

  :global(tr:not(:hover)),
  :global(th) {
    --row-background: var(--paper);
    background: var(--paper);
  }

  header {
    display: flex;
    flex-wrap: wrap;
    align-items: center;
    justify-content: space-between;
    gap: 0.75rem 1.5rem;
  }

  h2 {
    margin: 0;
    font-size: 1.15rem;
  }

  p {
    margin: 0.75rem 0 0;
    font-size: 0.9rem;
    line-height: 1.35;
  }
}

.text {
  overflow-wrap: anywhere;
  white-space: pre-wrap;
}

.items {
  margin: 0.5rem 0 0;
  padding: 0;
  list-style: none;

  > :global(li) {
    display: flex;
    flex-wrap: wrap;
    align-items: center;
    gap: 0.5rem;
    margin: 0;
    padding-block: 0.5rem;
    overflow-wrap: anywhere;
  }

  > :global(li + li) {
    border-top: 1.5px dashed var(--border);
  }

  :global(.words) {
    flex: 1 1 8rem;
  }
}

.fields {
  display: flex;
  flex-wrap: wrap;
  align-items: end;
  gap: 0.75rem;
  margin-block: 0.75rem;
}
