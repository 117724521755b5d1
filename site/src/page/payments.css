.payments {
  margin-bottom: 0.5rem;
}
