label {
  flex: 1 1 7.5rem;
  min-width: 0;
  font-size: 0.8rem;
}
