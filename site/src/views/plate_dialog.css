.kiln {
  width: min(94vw, 37rem);
  max-width: none;
  text-align: center;
}

canvas {
  display: block;
  width: min(100%, 52dvh);
  height: auto;
  margin-inline: auto;
  filter: drop-shadow(0 0.8rem 1.2rem rgb(0 0 0 / 0.6));
}

@media (prefers-reduced-motion: no-preference) {
  canvas { animation: cool 1.6s ease-out }
}

@keyframes cool {
  from {
    rotate: -50deg;
    filter: sepia(1) saturate(5) brightness(1.7) drop-shadow(0 0 2rem orangered);
  }
}

.summary { outline: none }

h2 {
  margin: 1rem 0 0.2rem;
  padding: 0;
  font-size: 1.6rem;
}

p {
  margin: 0;
  color: #d8c7b6;
}

.choices {
  display: flex;
  flex-wrap: wrap;
  justify-content: center;
  gap: 0.5rem;
  margin-top: 1.1rem;
}
