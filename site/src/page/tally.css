.tally {
  display: flex;
  gap: 0 1.6em;
  margin: 0;
  font-size: var(--tally-size, 1.15rem);
}

div {
  position: relative;
}

dt {
  color: var(--muted-foreground);
  font-size: 0.8rem;
  font-weight: 400;
}

dd {
  margin: 0;
  font-size: 1em;
  font-variant-numeric: tabular-nums;
  font-weight: 700;
}

.refund dd {
  color: var(--claim);
}

.refund::before,
.receipt::before {
  position: absolute;
  right: 100%;
  bottom: 0;
  width: 1.6em;
  color: var(--muted-foreground);
  content: "+";
  text-align: center;
}

.receipt::before {
  content: "=";
}
