#what-if {
  display: grid;
  gap: 0.5rem;
}

.trial {
  display: grid;
  grid-template-columns: minmax(0, 1fr) auto;
  align-items: center;
  gap: 0.2rem 0.5rem;
}

.sliders { grid-column: 1 / -1 }

/* Where there's height to spare, a longer slider is easier to set to a degree. */
@media (min-width: 60.01rem) {
  .sliders { grid-template-columns: 1fr }
}

/* It has room for two lines, so that nothing moves while a slider is dragged. */
#outcome {
  min-height: 2.6em;
  margin: 0;
  align-content: center;
  font-size: 0.85rem;
  line-height: 1.3;
}

.is-good { color: var(--gold) }
