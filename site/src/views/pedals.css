.pedals {
  display: flex;
  align-items: center;
  gap: 0.6rem;
  width: min(100%, 46rem);
  margin-inline: auto;
  padding-inline: 0.75rem;
}

button {
  min-height: 3rem;
  padding-inline: 1.1rem;
  font-size: 1rem;
  touch-action: manipulation;
  user-select: none;
}

.gauge {
  flex: 1;
  display: grid;
  gap: 0.2rem;
  padding-inline: 0.6rem;
}

.gauge p {
  display: flex;
  justify-content: space-between;
  align-items: baseline;
  margin: 0;
  color: var(--muted-foreground);
  line-height: 1.2;
}

.gauge strong {
  color: var(--foreground);
  font-size: 1.5rem;
  font-variant-numeric: tabular-nums;
}

.scale {
  position: relative;
  height: 0.5rem;
  border-radius: 1rem;
  background: rgb(255 255 255 / 0.12);
}

.level {
  height: 100%;
  border-radius: inherit;
  background: var(--clay);
}

#marked { color: var(--gold) }

.mark {
  position: absolute;
  inset-block: -0.3rem;
  width: 4px;
  margin-left: -2px;
  border-radius: 2px;
  background: var(--gold);
  box-shadow: 0 0 0 2px var(--wall);
}

kbd {
  border: 1px solid currentColor;
  background: none;
  box-shadow: none;
  color: inherit;
  font-size: 0.7rem;
  opacity: 0.6;
}

@media (hover: none), (max-width: 40rem) {
  kbd { display: none }
}

/* The pedals have little width on an upright phone, or beside the wheel on one that's on its side. */
@media (max-width: 34rem), (max-width: 60rem) and (max-height: 31rem) and (orientation: landscape) {
  .pedals { flex-wrap: wrap }

  .gauge {
    order: -1;
    flex-basis: 100%;
    margin-bottom: 0.3rem;
    padding: 0;
  }

  button {
    flex: 1;
    padding-inline: 0.5rem;
  }
}

@media (max-width: 60rem) and (max-height: 31rem) and (orientation: landscape) {
  .pedals {
    gap: 0.4rem;
    padding-bottom: 0.6rem;
  }

  .primary { flex-basis: 100% }
}
