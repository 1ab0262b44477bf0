.captions {
  position: absolute;
  inset: 0 0 auto;
  z-index: 1;
  padding: 0.5rem 1rem 0;
  text-align: center;
  text-shadow: 0 1px 4px black;
  pointer-events: none;
}

p {
  min-height: 1.4em;
  margin: 0;
  line-height: 1.4;
}

#coach {
  font-family: var(--font-heading);
  font-size: 1.25rem;
}

.is-good { color: var(--gold) }

#news {
  color: #d8c7b6;
  font-size: 0.9rem;
}

/* There's no spare floor to write on, and the lines have room to wrap without moving the wheel. */
@media (max-width: 60rem) {
  .captions {
    position: static;
    height: 4.4rem;
  }

  #coach { font-size: clamp(0.9rem, 4.2vw, 1.25rem) }
  #news { font-size: 0.8rem }
}

/* On a phone on its side, they have the space above the pedals. */
@media (max-width: 60rem) and (max-height: 31rem) and (orientation: landscape) {
  .captions { height: auto }

  #coach {
    min-height: 2.8em;
    font-size: 1rem;
  }
}
