.steps {
  display: grid;
  grid-area: steps;
  grid-template-columns: repeat(3, 3.5rem) 4rem;
  gap: 0.25rem;
}

button {
  display: grid;
  place-content: center;
  justify-items: center;
  gap: 0.2rem;
  height: 3.5rem;
  padding: 0;
  border-radius: 0.9rem;
  background: var(--dusk);
  color: var(--frost);
  font-size: 0.75rem;
  line-height: 1.1;
  touch-action: manipulation;
}

button:hover:enabled { background: #31487a }
button:disabled { opacity: 0.35 }

button :global(svg) {
  width: 1.5rem;
  height: 1.5rem;
}

input {
  grid-area: slider;
  width: 100%;
  height: 100%;
  min-height: 0;
  margin: 0;
}

@media (max-width: 62rem), (max-height: 31rem) {
  .steps { grid-template-columns: repeat(3, 2.5rem) 3.5rem }

  button {
    gap: 0.1rem;
    height: 3rem;
    border-radius: 0.6rem;
    font-size: 0.68rem;
  }

  button :global(svg) {
    width: 1.15rem;
    height: 1.15rem;
  }
}

@media (max-width: 62rem) and (min-height: 31rem), (width < 40rem) {
  .steps { grid-template-columns: repeat(3, 2.75rem) 3.5rem }
  button { height: 2.35rem }
}
