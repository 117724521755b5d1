.correction {
  display: flex;
  flex-wrap: wrap;
  align-items: center;
  gap: 0.5rem 1.5rem;
  margin-bottom: 1.25rem;
  padding: 0.5rem 0.625rem 0.5rem 1rem;
  border: 1.5px dashed var(--primary-text);
  border-radius: var(--radius);
  background: var(--paper);
}

p {
  flex: 1 1 16rem;
  margin: 0;
  overflow-wrap: anywhere;
}

button:not(.primary, :hover) {
  background: var(--choice);
}
