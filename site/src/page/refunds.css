b {
  color: var(--claim);
  font-variant-numeric: tabular-nums;
}

.buttons {
  display: flex;
  gap: 0.375rem;
}
