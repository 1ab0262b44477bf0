/* Only the study scrolls, so the room and the moment's slider are always in sight. */
.look-back {
  display: grid;
  grid-template:
    "room header" auto
    "room study" minmax(0, 1fr)
    "timeline study" auto
    / minmax(0, 1fr) clamp(22rem, 25vw, 32rem);
  gap: 0;
  width: 100%;
  max-width: none;
  height: 100dvh;
  max-height: none;
  margin: 0;
  padding: 0;
  border: 0;
  border-radius: 0;
  background: var(--wall);
}

header {
  grid-area: header;
  display: flex;
  align-items: center;
  gap: 0.3rem;
  margin: 0;
  padding: 0.5rem 1.25rem;
}

header :global(button) { margin: 0 }

h2 {
  flex: 1;
  margin: 0;
  padding: 0;
  font-size: 1.5rem;
}

p { margin: 0 }

.room {
  grid-area: room;
  margin: 0;
}

canvas {
  position: absolute;
  inset: 0;
  width: 100%;
  height: 100%;
}

.timeline {
  grid-area: timeline;
  display: grid;
  grid-template-columns: 5.5rem minmax(0, 1fr);
  align-items: center;
  gap: 0.1rem 0.75rem;
  margin: 0;
  padding: 0.6rem 1.25rem;
}

#readout {
  grid-column: 1 / -1;
  font-variant-numeric: tabular-nums;
}

input {
  width: 100%;
  min-height: 2rem;
  margin: 0;
}

.study {
  grid-area: study;
  display: flex;
  flex-direction: column;
  gap: 0.8rem;
  margin: 0;
  padding: 0.3rem 1.25rem 0.9rem;
  overflow-y: auto;
  overscroll-behavior: contain;
}

.choices {
  display: flex;
  flex-wrap: wrap;
  gap: 0.3rem;
}

.choices button {
  display: grid;
  place-items: center;
  width: 1.9rem;
  height: 1.9rem;
  min-height: 0;
  padding: 0;
  border: 1.5px solid;
  border-radius: 50%;
  font-size: 0.8rem;
}

#review {
  color: #d8c7b6;
  font-size: 0.9rem;
  line-height: 1.4;
}

@media (max-width: 60rem) {
  .look-back {
    grid-template:
      "header" auto
      "room" clamp(8rem, 100dvh - 23rem, 85vw)
      "timeline" auto
      "study" minmax(0, 1fr)
      / minmax(0, 1fr);
  }

  header,
  .timeline {
    padding: 0.25rem 0.75rem;
  }

  .study {
    display: grid;
    grid-auto-rows: max-content;
    gap: 0.5rem;
    padding-inline: 0.75rem;
  }

  h2 { font-size: 1.2rem }

  #review { font-size: 0.8rem }

  /* A longer readout mustn't wrap, and so move the slider under a finger. */
  #readout { font-size: min(0.8rem, 3.5vw) }
}

/* On a phone on its side, the room has the whole height, and the rest stands beside it. */
@media (max-width: 60rem) and (orientation: landscape) {
  .look-back {
    grid-template:
      "room header" auto
      "room timeline" auto
      "room study" minmax(0, 1fr)
      / minmax(0, 1fr) clamp(17.5rem, 44vw, 21rem);
  }

  #readout { font-size: clamp(0.68rem, 1.7vw, 0.8rem) }
}
