.tools {
  display: flex;
  justify-content: end;
  gap: 0.15rem;
}

.tools :global(button) {
  gap: 0.3rem;
  min-width: 3.5rem;
  padding: 0.55rem 0.4rem 0.4rem;
  white-space: nowrap;
}

.tools :global(button:hover:enabled) { background: var(--dusk) }
.tools :global(button.playing:enabled) { background: #c93a33 }

.tools :global(button.lit:enabled) {
  background: var(--frost);
  color: var(--night);
}
