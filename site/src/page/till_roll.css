section {
  font-family: var(--font-till);
  font-size: 0.875rem;
}

header {
  display: grid;
  place-content: center;
  height: var(--head);
  margin-inline: 1rem;
  border-bottom: 1.5px dashed var(--border);
  line-height: 1.25;
  text-align: center;
}

h2 {
  margin: 0;
  font: 700 1rem var(--font-till);
  letter-spacing: 0.12em;
}

ul {
  margin: 0;
  padding: 0;
  list-style: none;
}

.line {
  display: flex;
  align-items: center;
  height: var(--row);
  margin: 0;

  &.lit {
    background: color-mix(in oklch, var(--asking) 14%, transparent);
  }
}

.toggle {
  flex: none;
  width: 2rem;
  margin-right: 0.375rem;
  color: var(--muted-foreground);

  &[aria-pressed="true"] {
    background: var(--claim);
    color: var(--paper);
  }
}

.opener {
  display: flex;
  flex: 1;
  align-items: center;
  gap: 0.625rem;
  min-width: 0;
  height: 100%;
  padding: 0 0.375rem 0 1rem;
  border-radius: 0;
  outline-offset: -2px;
  font: inherit;
  text-align: start;
}

.what {
  display: grid;
  flex: 1;
  min-width: 0;
  line-height: 1.25;
}

h2,
.what > * {
  overflow: hidden;
  text-overflow: ellipsis;
  white-space: nowrap;
}

.state {
  color: var(--muted-foreground);
  font: 0.78rem var(--font-sans);
}

.faces {
  display: flex;
  align-items: center;

  > :global(.face + .face) {
    margin-left: -0.4rem;
  }
}

.price {
  display: grid;
  min-width: 3.25rem;
  line-height: 1.2;
  text-align: end;

  s {
    color: var(--muted-foreground);
    font-size: 0.75rem;
  }
}

.deal,
.part {
  background: color-mix(in oklch, var(--saving) 6%, transparent);
}

.deal {
  font-weight: 700;

  .opener {
    padding-right: 2.75rem;
  }

  .state {
    color: var(--saving);
  }
}

.part .opener {
  padding-left: 2rem;
}

.claimed {
  .name {
    text-decoration: line-through;
  }

  .name,
  .state,
  .paid {
    color: var(--claim);
  }
}

.deal .over {
  color: var(--claim);
}

.asking {
  color: var(--asking);
  font-weight: 650;
}

dl {
  display: grid;
  gap: 0.125rem;
  margin: 0 1rem;
  padding: 0.75rem 1.75rem 1rem 0;
  border-top: 1.5px dashed var(--border);

  div {
    display: flex;
    justify-content: space-between;
    gap: 1rem;
  }

  dt,
  dd {
    margin: 0;
    color: inherit;
    font: inherit;
  }
}

.total {
  margin-top: 0.25rem;
  font-size: 1.05rem;
  font-weight: 700;
}
