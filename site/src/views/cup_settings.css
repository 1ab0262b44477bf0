/* The row has no legend, so that the riding view still fits below it on a laptop. */
.choice {
  grid-template-columns: auto minmax(0, 1fr);
  align-items: center;
  gap: 0.5rem;
  margin: 0;
  font-family: var(--font-heading);
  font-size: 1rem;
  font-weight: 600;
}

select {
  grid-column: 2;
  font-size: 0.85rem;
  margin: 0;
  font-family: var(--font-sans);
  font-weight: 400;
}
