.stars {
  color: rgb(255 255 255 / 0.16);
  line-height: 1;
  white-space: nowrap;
}

.is-lit { color: var(--gold) }
