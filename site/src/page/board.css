/* Both sides have a heading of one height and rows of another, which the threads are drawn to. */
.board {
  --head: 3.75rem;
  --row: 2.875rem;
  display: grid;
  grid-template-columns: minmax(0, 5fr) minmax(3rem, 1.6fr) minmax(0, 7fr);
  align-items: start;
}

h2 {
  display: flex;
  align-items: center;
  height: var(--head);
  margin: 0;
  font-size: 1.15rem;
}

ul {
  margin: 0;
  padding: 0;
  list-style: none;
}

.request {
  display: grid;
  grid-template-columns: 6.5rem minmax(0, 1fr);
  align-items: center;
  height: var(--row);
  margin: 0;
}

.speaker {
  display: flex;
  align-items: center;
  gap: 0.4rem;
  padding-right: 0.4rem;
  font-size: 0.875rem;
}

.bubble {
  position: relative;
  display: grid;
  align-content: center;
  height: calc(var(--row) - 0.375rem);
  padding: 0 0.75rem;
  border: 1.5px solid transparent;
  border-radius: 0.25rem 1rem 1rem 1rem;
  background: var(--tint);
  font-size: 0.9rem;
  line-height: 1.15;
  text-align: start;

  &.lit {
    border-color: var(--dye);
  }

  &.loose {
    border: 1.5px dashed var(--ink);
    background: none;
  }

  small {
    color: var(--ink);
    font-size: 0.75rem;
  }
}

.speaker b,
.bubble > * {
  overflow: hidden;
  text-overflow: ellipsis;
  white-space: nowrap;
}

.bubble > .dish:only-child {
  max-height: 2.3em;
  white-space: normal;
}

.threads {
  width: 100%;
  height: calc(var(--rows) * var(--row));
  margin-top: var(--head);
  overflow: visible;
}

.thread {
  fill: none;
  stroke: var(--dye);
  stroke-width: 2.5;
  vector-effect: non-scaling-stroke;
  transition: d 0.35s, opacity 0.15s, stroke-width 0.15s;

  &.lit {
    stroke-width: 4.5;
  }

  .threads:has(.lit) &:not(.lit) {
    opacity: 0.25;
  }

  &.unsure {
    stroke-dasharray: 7 5;
  }

  &.cut {
    stroke-dasharray: 1 6;
    stroke-linecap: round;
  }
}

@media (prefers-reduced-motion: reduce) {
  .thread {
    transition: none;
  }
}

/* A phone has room for the receipt alone, whose lines say who had them. */
@media (width < 46rem) {
  .board {
    grid-template-columns: minmax(0, 1fr);
  }

  .said,
  .threads {
    display: none;
  }
}
