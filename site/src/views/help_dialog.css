.help {
  width: min(94vw, 36rem);
  max-width: none;
}

h2 {
  margin: 0 0 0.6rem;
  font-size: 1.6rem;
  outline: none;
}

h3 {
  margin: 1rem 0 0.3rem;
  font-family: var(--font-heading);
  font-size: 1.15rem;
}

ol,
p {
  margin: 0;
  color: #d8c7b6;
}

.help :global(dl.shortcuts) {
  display: block;
  columns: 14rem;
  column-gap: 2.5rem;
  margin: 0 0 1rem;
}
