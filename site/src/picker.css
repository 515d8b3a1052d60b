.picker {
  display: flex;
  justify-content: center;
  gap: 0.5rem;
  min-width: 0;
}

button {
  display: grid;
  justify-items: center;
  gap: 0.1rem;
  flex: 0 1 5.25rem;
  width: 5.25rem;
  min-width: 0;
  padding: 0.4rem 0 0.25rem;
  border-radius: 0.9rem;
  background: var(--dusk);
  color: var(--frost);
  font-size: 0.85rem;
  font-weight: 600;
  transition: background 0.15s, color 0.15s;
}

button:hover { background: #31487a }

button[aria-pressed="true"] {
  background: var(--frost);
  color: var(--night);
}

svg {
  height: 2.25rem;
  fill: currentColor;
}

@media (max-width: 56rem) and (min-height: 31rem) {
  .picker { justify-content: end }
}

@media (max-width: 30rem), (max-height: 31rem) {
  .picker { gap: 0.25rem }

  button {
    padding: 0.25rem 0 0.15rem;
    font-size: 0.72rem;
  }

  svg { height: 1.6rem }
}

/* In a small window the animals have a low row to themselves, with each name beside its picture. */
@media (width < 34rem) and (max-height: 31rem) {
  button {
    display: flex;
    flex: auto;
    align-items: center;
    justify-content: center;
    width: auto;
    height: 1.75rem;
    padding: 0;
    border-radius: 0.6rem;
  }

  svg { height: 1.35rem }
}
