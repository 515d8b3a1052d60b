span {
  position: absolute;
  translate: -50% -50%;
  display: grid;
  place-content: center;
  border-radius: 1rem;
  background: var(--hue);
  color: var(--night);
  font-weight: 700;
  line-height: 1;
  pointer-events: none;
}

.sign { box-shadow: 3px 3px 5px rgb(70 100 175 / 0.3) }

@media (prefers-reduced-motion: no-preference) {
  .sign { animation: appear 0.25s ease-out }
  .still { animation-duration: 0s }
}

@keyframes appear {
  from {
    scale: 0.5;
    opacity: 0;
  }
}
