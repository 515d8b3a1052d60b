.steps {
  display: grid;
  grid-area: steps;
  grid-template-columns: repeat(3, 3.5rem) 4rem;
  gap: 0.25rem;
}

.steps :global(button) {
  place-content: center;
  gap: 0.2rem;
  height: 3.5rem;
  padding: 0;
  background: var(--dusk);
  line-height: 1.1;
  touch-action: manipulation;
}

.steps :global(button:hover:enabled) { background: #31487a }

input {
  grid-area: slider;
  width: 100%;
  height: 100%;
  min-height: 0;
  margin: 0;
}

@media (max-width: 62rem), (max-height: 31rem) {
  .steps { grid-template-columns: repeat(3, 2.5rem) 3.5rem }

  .steps :global(button) {
    gap: 0.1rem;
    height: 3rem;
    border-radius: 0.6rem;
    font-size: 0.68rem;
  }

  .steps :global(svg) {
    width: 1.15rem;
    height: 1.15rem;
  }
}

@media (max-width: 62rem) and (min-height: 31rem), (width < 40rem) {
  .steps { grid-template-columns: repeat(3, 2.75rem) 3.5rem }
  .steps :global(button) { height: 2.35rem }
}
