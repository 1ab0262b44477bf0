.lesson {
  display: grid;
  gap: 0.6rem;
}

h2 {
  margin: 0;
  font-size: 1.5rem;
}

p {
  margin: 0;
}

.advice {
  color: #d8c7b6;
  font-size: 0.9rem;
  line-height: 1.45;
}

#cups {
  display: flex;
  flex-wrap: wrap;
  gap: 0.2rem 1rem;
  margin: 0;
  padding: 0;
  font-size: 0.85rem;
  list-style: none;
}

#cups li {
  display: flex;
  align-items: center;
  gap: 0.4rem;
  margin: 0;
}

.is-filled { color: var(--gold) }

.cup {
  width: 1rem;
  height: 0.75rem;
  border-radius: 2px 2px 45% 45% / 2px 2px 80% 80%;
}

.tray {
  display: flex;
  flex-wrap: wrap;
  gap: 0.1rem;
}

.marble,
.spent {
  width: 1.5rem;
  height: 1.5rem;
  min-height: 0;
  border-radius: 50%;
}

.marble {
  background-image:
    radial-gradient(circle at 33% 28%, white, transparent 22%),
    radial-gradient(circle at 55% 60%, transparent 35%, rgb(0 0 0 / 0.6));
  scale: 0.8;
}

.spent {
  display: grid;
  place-items: center;
  padding: 0;
  border: 1.5px solid;
  font-size: 0.7rem;
}

#tally {
  margin-top: 0.25rem;
  color: var(--muted-foreground);
  font-size: 0.8rem;
}

.row {
  --gap: 0.35rem;
}

/* Free play's three buttons then fit on one line. */
.row button { padding-inline: 0.45rem }
