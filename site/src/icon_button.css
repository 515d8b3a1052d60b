button {
  display: grid;
  justify-items: center;
  border-radius: 0.9rem;
  color: var(--frost);
  font-size: 0.75rem;
}

button:disabled { opacity: 0.35 }

button :global(svg) {
  width: 1.5rem;
  height: 1.5rem;
}
