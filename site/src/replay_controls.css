.steps {
  display: grid;
  grid-area: steps;
  grid-template-columns: repeat(3, 3.5rem) 4rem;
  gap: 0.25rem;
}

.steps :global(button) {
  place-content: center;
  gap: 0.2rem;
  height: 3.5rem;
  padding: 0;
  background: var(--dusk);
  line-height: 1.1;
  touch-action: manipulation;
}

.steps :global(button:hover:enabled) { background: #31487a }

input {
  grid-area: slider;
  width: 100%;
  height: 100%;
  min-height: 0;
  margin: 0;
}
