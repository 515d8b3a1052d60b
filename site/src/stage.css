.stage {
  position: relative;
  overflow: hidden;
  border-radius: 20px; /* rules/camera.stet keeps the prints clear of this. */
  background: #ecf1fa;
  cursor: crosshair;
  touch-action: none;
  -webkit-touch-callout: none;
}

canvas {
  position: absolute;
  inset: 0;
  width: 100%;
  height: 100%;
}

.ring {
  position: absolute;
  translate: -50% -50%;
  aspect-ratio: 1;
  border-radius: 50%;
  box-shadow: 0 0 0 2.5px var(--night), 0 0 0 4px white;
  pointer-events: none;
}

/* A contrast theme would drop the shadow. The snow is white in any theme, so the ring stays dark. */
@media (forced-colors: active) {
  .ring {
    forced-color-adjust: none;
    box-shadow: 0 0 0 4px var(--night), 0 0 0 6px white;
  }
}

.invitation {
  position: absolute;
  inset: 0;
  display: grid;
  gap: 0.5rem;
  width: min(32rem, 52%);
  height: fit-content;
  margin: auto;
  color: #3d5590;
  font-size: clamp(0.85rem, 1.5vw, 1.1rem);
  line-height: 1.3;
  text-align: center;
  text-wrap: balance;
  pointer-events: none;
}

.invitation small { color: inherit }
.invitation strong { font: italic 700 clamp(1.4rem, 3.2vw, 2.6rem) / 1.1 var(--font-heading) }

@media (hover: none) {
  .invitation small { display: none }
}
