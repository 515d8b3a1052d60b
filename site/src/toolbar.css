.tools {
  display: flex;
  justify-content: end;
  gap: 0.15rem;
}

button {
  display: grid;
  justify-items: center;
  gap: 0.3rem;
  min-width: 3.5rem;
  padding: 0.55rem 0.4rem 0.4rem;
  border-radius: 0.9rem;
  color: var(--frost);
  font-size: 0.75rem;
  white-space: nowrap;
}

button:hover:enabled { background: var(--dusk) }
button.playing:enabled { background: #c93a33 }
button:disabled { opacity: 0.35 }

button :global(svg) {
  width: 1.5rem;
  height: 1.5rem;
}

@media (max-width: 56rem) and (min-height: 31rem) {
  .tools {
    grid-column: 1 / -1;
    gap: 0;
  }

  button { flex: auto }
}

@media (max-width: 30rem), (max-height: 31rem) {
  .tools { gap: 0 }

  button {
    gap: 0.15rem;
    min-width: 2.25rem;
    padding: 0.35rem 0.2rem 0.25rem;
    font-size: 0.68rem;
  }

  button :global(svg) {
    width: 1.3rem;
    height: 1.3rem;
  }
}

@media (max-width: 22rem) {
  button { padding-inline: 0 }
}
