.untangle {
  display: grid;
  grid-template-columns: minmax(0, 1fr);
  gap: 1.5rem 2rem;
  align-items: start;
}

aside {
  display: grid;
  gap: 0.625rem;
  outline: none;
}

@media (width >= 68rem) {
  .untangle {
    grid-template-columns: minmax(0, 1fr) clamp(19rem, 26vw, 22rem);
  }

  aside {
    position: sticky;
    top: 0.75rem;
    order: 1;
    max-height: calc(100dvh - 1.5rem);
    margin: -0.25rem;
    padding: 0.25rem;
    overflow-y: auto;
  }
}

h2 {
  margin: 0.25rem 0 0;
  font-size: 1.15rem;
}

.question {
  display: grid;
  gap: 0.25rem;
  padding: 0.7rem 0.875rem 0.8rem;
  border: 1px solid var(--border);
  border-radius: var(--radius);
  background: var(--paper);
  font-size: 0.93rem;
  overflow-wrap: anywhere;
}

h3 {
  margin: 0;
  color: var(--asking);
  font: 700 0.8rem var(--font-sans);
}

p {
  margin: 0;
  line-height: 1.35;
}

.choices {
  display: flex;
  flex-wrap: wrap;
  align-items: center;
  gap: 0.375rem;
  margin-top: 0.3rem;

  :global(button) {
    height: auto;
    background: var(--choice);
    white-space: normal;

    &:hover {
      background: var(--caution);
    }
  }
}

.reminder {
  display: flex;
  gap: 0.5rem;
  padding-block: 0.25rem;
  color: var(--muted-foreground);
  font-size: 0.875rem;

  > :global(svg) {
    flex: none;
    margin-top: 0.15rem;
  }
}
