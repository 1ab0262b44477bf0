section {
  display: grid;
  gap: 0.7rem;
  padding-top: 0.8rem;
}

h2 {
  margin: 0;
  font-size: 2.1rem;
  line-height: 1.1;
}

p {
  margin: 0;
  color: #d8c7b6;
  font-size: 1rem;
}

button {
  width: 100%;
  min-height: 2.8rem;
  font-size: 1rem;
}

.primary {
  margin-top: 0.5rem;
}
