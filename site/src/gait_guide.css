/* The height is fixed, since the snow would change size under the hand if this did. */
footer {
  display: grid;
  grid-template: 3.5rem / minmax(0, 1fr) minmax(0, 26rem);
  align-items: center;
  gap: 0.5rem 1.5rem;
}

.footfalls {
  display: flex;
  align-items: center;
  gap: 0.75rem;
}

h2 {
  flex: 0 0 6.25rem;
  margin: 0;
  font: 700 1.75rem/1 var(--font-heading);
}

h2 small {
  display: block;
  color: var(--mist);
  font: italic 400 1rem/1.2 var(--font-heading);
}

ol {
  display: flex;
  gap: 0.4rem;
  margin: 0;
  padding: 0;
  list-style: none;
  counter-reset: beat;
}

li {
  margin: 0;
  padding: 0.4rem 0.8rem;
  border-radius: 1rem;
  background: var(--dusk);
  font-size: 0.85rem;
  line-height: 1.2;
  counter-increment: beat;
  transition: background 0.2s, color 0.2s;
}

li::before {
  content: counter(beat) " ";
  font-weight: 700;
}

li[aria-current="true"] {
  background: var(--frost);
  color: var(--night);
  transition: none;
}

.meter {
  position: relative;
  display: grid;
  grid-template-columns: repeat(4, minmax(0, 1fr));
  gap: 3px;
  container-type: inline-size;
}

button {
  display: grid;
  justify-items: center;
  gap: 0;
  padding: 0.35rem 0;
  border-top: 5px solid var(--hue);
  border-radius: 0 0 0.7rem 0.7rem;
  background: var(--dusk);
  color: var(--frost);
  font-size: 0.9rem;
  line-height: 1.25;
  opacity: 1;
  transition: background 0.15s, color 0.15s;
}

/* A long count shrinks to fit its quarter of the meter. A letter is about half as wide as it's high. */
button small {
  --size: 0.72rem;

  color: inherit;
  font-size: min(var(--size), (25cqi - 4px) / (0.52 * var(--letters)));
  white-space: nowrap;
  font-variant-numeric: tabular-nums;
  opacity: 0.8;
}

button[aria-pressed="true"] {
  background: var(--hue);
  color: var(--night);
}

.needle {
  position: absolute;
  top: -6px;
  box-sizing: border-box;
  width: 16px;
  height: 16px;
  margin-left: -8px;
  border: 3px solid var(--night);
  border-radius: 50%;
  background: white;
  transition: left 0.12s linear;
}

@media (max-width: 62rem) and (min-height: 31rem), (width < 34rem) {
  footer { grid-template: 2.75rem 3.25rem / minmax(0, 1fr) }
}

@media (34rem <= width <= 62rem) and (max-height: 31rem) {
  footer {
    grid-template: 3rem / minmax(0, 1fr) 42%;
    gap: 0.5rem;
  }
}

@media (max-width: 40rem), (max-width: 62rem) and (max-height: 31rem) {
  h2 {
    flex-basis: 4.5rem;
    font-size: 1.3rem;
  }

  ol {
    flex: 1;
    gap: 0.25rem;
  }

  li {
    flex: auto;
    align-content: center;
    padding: 0.35rem 0.4rem;
    border-radius: 0.6rem;
    font-size: 0.72rem;
    text-align: center;
  }
}

/* To fit a replay's controls, the strip closes up and spreads into the gaps above and below it. In
   each layout, the rows less the margins come to the height that it has without them. */
footer.replaying {
  grid-template:
    "steps slider slider" 1.5rem
    "steps feet meter" 3.125rem
    / auto minmax(0, 1fr) min(26rem, 32%);
  gap: 0 1rem;
  margin-block: -0.625rem -0.5rem;
}

.replaying .footfalls { grid-area: feet }
.replaying .meter { grid-area: meter }

@media (62rem < width <= 70rem) {
  .replaying li { padding-inline: 0.3rem }
}

@media (max-height: 31rem) {
  footer.replaying {
    grid-template-rows: 1.5rem 2.375rem;
    margin-block: -0.375rem 0;
  }
}

@media (max-width: 62rem), (max-height: 31rem) {
  .replaying h2 { font-size: 1.1rem }
  .replaying h2 small { font-size: 0.8rem }
  .replaying li { padding-block: 0.15rem }
  .replaying .needle { scale: 0.7 }

  .replaying button {
    padding: 0.1rem 0;
    border-top-width: 4px;
    font-size: 0.78rem;
    line-height: 1.15;
  }
}

@media (max-width: 62rem) and (min-height: 31rem), (width < 34rem) {
  footer.replaying {
    grid-template:
      "steps slider" 2.625rem
      "feet feet" 2.25rem
      "meter meter" 2.375rem
      / auto minmax(0, 1fr);
    gap: 0 0.75rem;
    margin-block: -0.375rem;
  }
}

/* On a phone that's held sideways, the gait's name moves up beside the slider, to leave the feet
   room. */
@media (40rem <= width <= 62rem) and (max-height: 31rem) {
  footer.replaying {
    grid-template:
      "steps name slider slider" 1.375rem
      "steps feet feet meter" 2.25rem
      / auto 7.25rem minmax(0, 1fr) 36%;
    gap: 0 0.4rem;
    margin-block: -0.375rem -0.25rem;
  }

  .replaying .footfalls { display: contents }
  .replaying h2 { grid-area: name }
  .replaying h2 small { display: inline }
  .replaying ol { grid-area: feet }
  .replaying button { font-size: 0.72rem }
  .replaying button small { --size: 0.62rem }

  .replaying li {
    padding-inline: 0.2rem;
    font-size: 0.66rem;
  }
}

/* On a small one, the controls need a row of their own. */
@media (34rem <= width < 40rem) and (max-height: 31rem) {
  footer { grid-template-rows: 4.25rem }
  button { font-size: 0.78rem }

  footer.replaying {
    grid-template:
      "steps slider slider" 2.375rem
      "feet feet meter" 2.375rem
      / auto minmax(0, 1fr) 42%;
    gap: 0.125rem 0.4rem;
    margin-block: -0.375rem -0.25rem;
  }
}
