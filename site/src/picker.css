.picker {
  display: flex;
  justify-content: center;
  gap: 0.5rem;
  min-width: 0;
}

button {
  display: grid;
  justify-items: center;
  gap: 0.1rem;
  flex: 0 1 5.25rem;
  width: 5.25rem;
  min-width: 0;
  padding: 0.4rem 0 0.25rem;
  border-radius: 0.9rem;
  background: var(--dusk);
  color: var(--frost);
  font-size: 0.85rem;
  font-weight: 600;
  transition: background 0.15s, color 0.15s;
}

button:hover { background: #31487a }

button[aria-pressed="true"] {
  background: var(--frost);
  color: var(--night);
}

svg {
  height: 2.25rem;
  fill: currentColor;
}
