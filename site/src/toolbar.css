.tools {
  display: flex;
  justify-content: end;
  gap: 0.15rem;
}

.tools :global(button) {
  gap: 0.3rem;
  min-width: 3.5rem;
  padding: 0.55rem 0.4rem 0.4rem;
  white-space: nowrap;
}

.tools :global(button:hover:enabled) { background: var(--dusk) }
.tools :global(button.playing:enabled) { background: #c93a33 }

.tools :global(button.lit:enabled) {
  background: var(--frost);
  color: var(--night);
}

@media (max-width: 70rem) {
  .tools :global(button) { min-width: 2.75rem }
}

@media (max-width: 56rem) and (min-height: 31rem), (width < 34rem) {
  .tools {
    grid-column: 1 / -1;
    gap: 0;
  }

  .tools :global(button) { flex: auto }
}

@media (max-width: 30rem), (max-height: 31rem) {
  .tools { gap: 0 }

  .tools :global(button) {
    gap: 0.15rem;
    min-width: 2.25rem;
    padding: 0.35rem 0.2rem 0.25rem;
    font-size: 0.68rem;
  }

  .tools :global(svg) {
    width: 1.3rem;
    height: 1.3rem;
  }
}

@media (max-width: 24rem), (max-width: 44rem) and (max-height: 31rem) {
  .tools :global(button) { padding-inline: 0.1rem }
}

/* Eight tools fit here only if the longest label takes two lines, in the height of one. */
@media (max-width: 22rem), (max-width: 44rem) and (max-height: 31rem) {
  .tools :global(button.two-words) {
    width: 2.25rem;
    padding-block: 0.2rem 0;
    gap: 0;
    line-height: 1;
    text-align: center;
    white-space: normal;
  }
}

@media (max-width: 22rem) {
  .tools :global(button) {
    padding-inline: 0;
    letter-spacing: -0.04em;
  }
}
