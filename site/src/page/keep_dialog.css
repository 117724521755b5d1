p {
  margin: 0;
  overflow-wrap: anywhere;
}

.doubt {
  padding: 0.5rem 0.75rem;
  border-radius: var(--radius);
  background: var(--caution);
}
