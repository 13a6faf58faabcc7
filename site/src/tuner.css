label {
  display: flex;
  align-items: center;
  gap: 0.5rem;
  min-height: 2.5rem;
  white-space: nowrap;
}

/* There's always room for the longest name, so that nothing moves as it changes. */
b {
  width: 1.75em;
  color: var(--melody);
  font-size: 1.1rem;
}
