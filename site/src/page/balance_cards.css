.links {
  display: flex;
  flex: none;
  gap: 0.875rem;
  margin-inline-start: 0.75rem;
}

/* The counts take two lines on a narrow card. */
span {
  padding-block: 0.375rem;
  line-height: 1.2;
}
