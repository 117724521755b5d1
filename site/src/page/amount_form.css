form {
  display: flex;
  flex-flow: row wrap;
  align-items: center;
  gap: 0.375rem;
}

.input {
  width: 6.5rem;
}

button {
  align-self: center;
}

small {
  flex-basis: 100%;
}
