.name {
  display: grid;
  justify-items: center;
  padding: 0.2rem clamp(0.1rem, 1vw, 0.4rem);
  line-height: 1.2;
}

small {
  font-size: 0.6rem;
}
