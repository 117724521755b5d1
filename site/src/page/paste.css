.sources {
  display: grid;
  grid-template-columns: repeat(auto-fit, minmax(min(100%, 22rem), 1fr));
  gap: 1.25rem 2rem;
}

.source {
  display: grid;
  grid-template-rows: auto 1fr auto;
  gap: 0.5rem;
  min-width: 0;
}

label {
  display: flex;
  align-items: center;
  gap: 0.5rem;
  font-size: 1.05rem;
  font-weight: 650;
}

textarea {
  width: 100%;
  height: 100%;
  min-height: 13rem;
  max-height: none;
  padding: 1rem 1.125rem;
  resize: none;
}

textarea::placeholder {
  opacity: 0.7;
}

.chat {
  border-radius: 1.25rem 1.25rem 1.25rem 0.25rem;
  background: var(--card);
  line-height: 1.8;
}

.till {
  border: 0;
  border-radius: 0;
  outline-offset: -2px;
  background: none;
  box-shadow: none;
  font-family: var(--font-till);
  white-space: pre;
}

.paper {
  min-width: 0;
}

.reading {
  min-height: 3em;
  margin: 0;
  font-size: 0.9rem;

  &:not(.warning) {
    color: var(--muted-foreground);
  }
}

.carried,
.private {
  margin: 0 0 1rem;
  text-align: center;
}

.private {
  margin: 0.75rem 0 0;
  color: var(--muted-foreground);
  font-size: 0.85rem;
}
