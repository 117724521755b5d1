.actions {
  display: inline-flex;
  align-items: center;
  gap: 0.25rem;
}

.lunches {
  margin-block: 0.5rem;
}
