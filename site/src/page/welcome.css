.welcome {
  display: grid;
  grid-template-columns: repeat(auto-fit, minmax(min(100%, 22rem), 1fr));
  align-items: center;
  gap: 1.5rem 2rem;
  padding-block: 1rem 2.25rem;
}

h2 {
  margin: 0;
  font: 700 clamp(2rem, 4.5vw, 3.1rem) / 1.05 var(--font-heading);
  letter-spacing: -0.02em;
}

p {
  max-width: 34rem;
  margin: 0.75rem 0 1rem;
  font-size: 1.1rem;
}

button {
  min-height: 2.75rem;
  padding-inline: 1.25rem;
  font-size: 1rem;
}

.sketch {
  display: grid;
  grid-template-columns: auto minmax(2rem, 8rem) auto;
  justify-content: center;
  rotate: -2deg;

  > div {
    display: grid;
    grid-auto-rows: 3rem;
    align-items: center;
    margin: 0;
    white-space: nowrap;
  }

  svg {
    width: 100%;
    height: 9rem;
  }
}

.said {
  padding: 0.5rem clamp(0.6rem, 2vw, 1rem);
  border-radius: 0.25rem 1rem 1rem 1rem;
  background: var(--tint);
}

path {
  fill: none;
  stroke: var(--dye);
  stroke-width: 3;
  vector-effect: non-scaling-stroke;
}

.billed {
  padding-inline: clamp(0.6rem, 2vw, 1.5rem);
  font-family: var(--font-till);
}

.missing {
  color: var(--claim);
  text-decoration: line-through;
}
