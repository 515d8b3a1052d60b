.footfalls {
  display: flex;
  align-items: center;
  gap: 0.75rem;
}

h2 {
  flex: 0 0 6.25rem;
  margin: 0;
  font: 700 1.75rem/1 var(--font-heading);
}

h2 small {
  display: block;
  color: var(--mist);
  font: italic 400 1rem/1.2 var(--font-heading);
}

ol {
  display: flex;
  gap: 0.4rem;
  margin: 0;
  padding: 0;
  list-style: none;
  counter-reset: beat;
}

li {
  margin: 0;
  padding: 0.4rem 0.8rem;
  border-radius: 1rem;
  background: var(--dusk);
  font-size: 0.85rem;
  line-height: 1.2;
  counter-increment: beat;
  transition: background 0.2s, color 0.2s;
}

li::before {
  content: counter(beat) " ";
  font-weight: 700;
}

li[aria-current="true"] {
  background: var(--frost);
  color: var(--night);
  transition: none;
}

.meter {
  position: relative;
  display: grid;
  grid-template-columns: repeat(4, minmax(0, 1fr));
  gap: 3px;
  container-type: inline-size;
}

button {
  display: grid;
  justify-items: center;
  gap: 0;
  padding: 0.35rem 0;
  border-top: 5px solid var(--hue);
  border-radius: 0 0 0.7rem 0.7rem;
  background: var(--dusk);
  color: var(--frost);
  font-size: 0.9rem;
  line-height: 1.25;
  opacity: 1;
  transition: background 0.15s, color 0.15s;
}

/* A long count shrinks to fit its quarter of the meter. A letter is about half as wide as it's high. */
button small {
  --size: 0.72rem;

  color: inherit;
  font-size: min(var(--size), (25cqi - 4px) / (0.52 * var(--letters)));
  white-space: nowrap;
  font-variant-numeric: tabular-nums;
  opacity: 0.8;
}

button[aria-pressed="true"] {
  background: var(--hue);
  color: var(--night);
}

.needle {
  position: absolute;
  top: -6px;
  box-sizing: border-box;
  width: 16px;
  height: 16px;
  margin-left: -8px;
  border: 3px solid var(--night);
  border-radius: 50%;
  background: white;
  transition: left 0.12s linear;
}

.replaying .footfalls { grid-area: feet }
.replaying .meter { grid-area: meter }
