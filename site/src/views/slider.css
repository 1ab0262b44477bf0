label {
  grid-template-columns: 1fr auto;
  gap: 0;
  margin: 0;
  font-size: 0.8rem;
}

.amount {
  color: var(--muted-foreground);
  font-variant-numeric: tabular-nums;
}

input {
  grid-column: 1 / -1;
  width: 100%;
  min-height: 1.5rem;
  margin: 0;
}
