figure {
  flex: 1;
  display: grid;
  grid-template-rows: minmax(10rem, 29rem) auto;
  align-content: end;
  min-height: 13rem;
  contain: size;
  gap: 0.3rem;
  margin: 0;
}

.frame {
  position: relative;
}

canvas {
  position: absolute;
  width: 100%;
  height: 100%;
}

figcaption {
  color: var(--muted-foreground);
  font-size: 0.8rem;
  text-align: center;
}

p {
  margin: 0;
  color: var(--foreground);
}

ul {
  display: flex;
  justify-content: center;
  gap: 0.9rem;
  margin: 0.1rem 0 0;
  padding: 0;
  list-style: none;
}

li {
  display: flex;
  align-items: center;
  gap: 0.35rem;
  margin: 0;
}

.line {
  width: 1.2rem;
  border-radius: 3px;
  background: #9fdcff;
}

.rolled { height: 1.5px }
.slipped { height: 7px; border-radius: 0; opacity: 0.45 }
.path { height: 4px; background: #6cc4ff }

@media (max-width: 60rem) {
  figure {
    grid-template-rows: 19rem auto;
    contain: none;
  }
}
