h2 {
  margin: 0 0 0.2rem;
  font-size: 1.6rem;
}

p {
  margin: 0;
  color: #d8c7b6;
}

.choices {
  display: flex;
  justify-content: end;
  gap: 0.5rem;
  margin-top: 1.1rem;
}
