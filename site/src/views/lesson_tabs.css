.name {
  display: grid;
  justify-items: center;
  padding: 0.2rem 0.4rem;
  line-height: 1.2;
}

small {
  font-size: 0.6rem;
}
