.leavers {
  margin-top: 0.5rem;
}
