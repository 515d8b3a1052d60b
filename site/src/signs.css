.sign {
  position: absolute;
  translate: -50% -50%;
  padding: 0.15rem 0.7rem;
  border-radius: 1rem;
  background: var(--hue);
  box-shadow: 3px 3px 5px rgb(70 100 175 / 0.3);
  color: var(--night);
  font-size: clamp(0.7rem, 1.5vw, 0.9rem);
  font-weight: 700;
  pointer-events: none;
}

@media (prefers-reduced-motion: no-preference) {
  .sign { animation: appear 0.25s ease-out }
}

@keyframes appear {
  from {
    scale: 0.5;
    opacity: 0;
  }
}
