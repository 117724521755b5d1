.leavers {
  margin-top: 1rem;
}
