.settle {
  display: grid;
  grid-template-columns: minmax(0, 1fr);
  gap: 1.25rem 2rem;
  align-items: start;
}

.draft,
.summary,
.proportions {
  grid-column: 1 / -1;
}

@media (width >= 68rem) {
  .settle {
    grid-template-columns: minmax(0, 1fr) 24rem;
  }
}

.draft,
.summary {
  display: flex;
  flex-wrap: wrap;
  align-items: center;
  justify-content: space-between;
  gap: 0.75rem 1.5rem;
}

.draft {
  margin: 0;
  padding: 0.5rem 0.625rem 0.5rem 1rem;
  border-radius: var(--radius);
  background: var(--caution);
}

.draft button {
  background: var(--paper);
}

.summary {
  --tally-size: clamp(1.2rem, 4.5vw, 2.1rem);
}

.settings {
  display: flex;
  flex-wrap: wrap;
  gap: 0.75rem;

  label {
    min-width: 9rem;
    font-size: 0.8rem;
  }
}

.proportions {
  display: flex;
  gap: 2px;
  overflow: hidden;
  border-radius: var(--radius);

  span {
    flex-basis: 0;
    overflow: hidden;
    background: var(--fill);
    font-size: 0.8rem;
    font-weight: 650;
    line-height: 2rem;
    text-align: center;
    text-overflow: ellipsis;
    white-space: nowrap;
    transition: flex-grow 0.3s;
  }

  .refund {
    border: 1.5px dashed var(--claim);
    border-radius: 0 var(--radius) var(--radius) 0;
    background: none;
    color: var(--claim);
    line-height: calc(2rem - 3px);
  }
}

@media (width < 46rem) {
  .proportions span {
    height: 1rem;
    font-size: 0;
  }
}

.letters {
  display: grid;
  gap: 1rem;
}
