figure {
  display: grid;
  justify-items: center;
  gap: 0.3rem;
  margin: 0;
}

canvas {
  width: min(100%, 17rem);
  aspect-ratio: 1;
}

figcaption {
  color: var(--muted-foreground);
  font-size: 0.8rem;
  text-align: center;
}

h3 {
  margin: 0;
  color: var(--foreground);
  font-size: 1rem;
}

p {
  margin: 0;
}

ul {
  display: flex;
  justify-content: center;
  gap: 0.9rem;
  margin: 0.3rem 0 0;
  padding: 0;
  list-style: none;
}

li {
  display: flex;
  align-items: center;
  gap: 0.35rem;
  margin: 0;
}

.line {
  width: 1.2rem;
  border-radius: 3px;
  background: #9fdcff;
}

.rolled { height: 1.5px }
.slipped { height: 7px; border-radius: 0; opacity: 0.45 }
.path { height: 4px; background: #6cc4ff }
