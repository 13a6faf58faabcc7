label {
  display: flex;
  align-items: center;
  gap: 0.4rem;
  color: var(--muted-foreground);
}

input { width: 5rem }
