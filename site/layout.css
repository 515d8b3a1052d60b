/* Everything that depends on the window's size is here. Each part's own sheet has its look on a
   laptop, and whatever this sheet sets outranks that.

   The snow takes the room that the header and the strip leave, and stored trails depend on its size.
   So no height or padding here may change. src/layout.tests has the sizes.

   Sizes are in rems, of 16 pixels. A window is low if it's 31 high or less, and otherwise tall.

   The header gives way in steps, and each step builds on those above it that apply.

     Step             Tall window     Low window      What gives way
     Snug             up to 70 wide   up to 70 wide   The animals leave the middle
     Tools below      up to 56        under 34        The tools get a row of their own
     Small buttons    up to 30        any             The title, animals and tools shrink
     Tight tools      up to 24        up to 44        The tools lose their padding,
     Wrapped tools    up to 22        up to 44        and "Fresh snow" takes two lines
     Tightest tools   up to 22        up to 22        The tools' letters close up
     Low              none            any             The gaps close
       Untitled       none            under 40        The title is left to screen readers
       Animals above  none            under 34        The animals get a low row of their own

   The strip has five layouts, and just one applies in any window.

     Layout           Tall window     Low window      In a replay
     Wide             over 62 wide                    Buttons, then the slider above the rest
     Wide and low                     over 62 wide    The same, closed up
     Stacked          up to 62        under 34        Buttons and slider, then feet, then meter
     Sideways                         40 to 62        The gait's name moves up beside the slider
     Short sideways                   34 to under 40  Buttons and slider, then the rest

   A window that's exactly 31 high is low, but its tools go below as in a tall one. */

main {
  display: grid;
  grid-template: auto minmax(6.75rem, 1fr) auto / minmax(0, 1fr);
  gap: 0.75rem;
  box-sizing: border-box;
  height: 100dvh;
  padding: 0.75rem 1.25rem;
}

main .toasts { --toasts-inset: auto 2rem 5.75rem auto }

/* The header */

main > header {
  display: grid;
  grid-template-columns: 1fr auto 1fr;
  align-items: center;
  gap: 0.5rem 1rem;
}

/* Snug */
@media (width <= 70rem) {
  main > header { grid-template-columns: auto 1fr auto }
  header .tools button { min-width: 2.75rem }
}

/* Tools below */
@media (width <= 56rem) and (height >= 31rem), (width < 34rem) {
  main {
    gap: 0.5rem;
    padding: 0.5rem 0.6rem;
  }

  main > header {
    grid-template-columns: auto minmax(0, 1fr);
    gap: 0.2rem 0.75rem;
  }

  header .tools {
    grid-column: 1 / -1;
    gap: 0;
  }

  header .tools button { flex: auto }
  header .picker { justify-content: end }
  main .toasts { --toasts-inset: auto 1rem 8rem auto }
}

/* Small buttons */
@media (width <= 30rem), (height <= 31rem) {
  header h1 { font-size: 1.3rem }
  header h1 span { font-size: 0.9rem }
  header .picker { gap: 0.25rem }
  header .picker svg { height: 1.6rem }
  header .tools { gap: 0 }

  header .picker button {
    padding: 0.25rem 0 0.15rem;
    font-size: 0.72rem;
  }

  header .tools button {
    gap: 0.15rem;
    min-width: 2.25rem;
    padding: 0.35rem 0.2rem 0.25rem;
    font-size: 0.68rem;
  }

  header .tools svg {
    width: 1.3rem;
    height: 1.3rem;
  }
}

/* Tight tools */
@media (width <= 24rem), (width <= 44rem) and (height <= 31rem) {
  header .tools button { padding-inline: 0.1rem }
}

/* Wrapped tools. The longest label takes two lines, in the height of one. */
@media (width <= 22rem), (width <= 44rem) and (height <= 31rem) {
  header .tools .two-words {
    width: 2.25rem;
    padding-block: 0.2rem 0;
    gap: 0;
    line-height: 1;
    text-align: center;
    white-space: normal;
  }
}

/* Tightest tools */
@media (width <= 22rem) {
  header .tools button {
    padding-inline: 0;
    letter-spacing: -0.04em;
  }
}

/* Low */
@media (height <= 31rem) {
  main {
    gap: 0.4rem;
    padding: 0.3rem 0.75rem;
  }

  main > header { gap: 0.5rem }
  main .invitation small { display: none }

  /* Untitled */
  @media (width < 40rem) {
    main > header { grid-template-columns: minmax(0, 1fr) auto }

    header h1 {
      position: absolute;
      width: 1px;
      height: 1px;
      overflow: hidden;
      clip-path: inset(50%);
    }
  }

  /* Animals above. Each name is beside its picture. */
  @media (width < 34rem) {
    main { padding: 0.375rem 0.6rem }
    header .picker svg { height: 1.35rem }

    main > header {
      grid-template-columns: minmax(0, 1fr);
      gap: 0.1rem;
    }

    header .picker button {
      display: flex;
      flex: auto;
      align-items: center;
      justify-content: center;
      width: auto;
      height: 1.75rem;
      padding: 0;
      border-radius: 0.6rem;
    }
  }
}

/* The smallest snow has room only for the invitation's first words. */
@media (width < 34rem) and (height <= 24rem) {
  main .invitation { width: 70% }
  main .invitation strong { font-size: 1.1rem }
  main .invitation span { display: none }
}

/* The strip

   Its rows are fixed, since the snow would change size under the hand if they did. To fit a replay's
   controls, it spreads into the gaps above and below it. In each layout, a replay's rows less its
   margins come to the height that the strip has at rest. */

main > footer {
  display: grid;
  align-items: center;
}

/* Wide */
@media (width > 62rem) and (height > 31rem) {
  main > footer {
    grid-template: 3.5rem / minmax(0, 1fr) minmax(0, 26rem);
    gap: 0.5rem 1.5rem;
  }

  footer.replaying {
    grid-template:
      "steps slider slider" 1.5rem
      "steps feet meter" 3.125rem
      / auto minmax(0, 1fr) min(26rem, 32%);
    gap: 0 1rem;
    margin-block: -0.625rem -0.5rem;
  }
}

/* Wide and low */
@media (width > 62rem) and (height <= 31rem) {
  main > footer {
    grid-template: 3.5rem / minmax(0, 1fr) minmax(0, 26rem);
    gap: 0.5rem 1.5rem;
  }

  footer.replaying {
    grid-template:
      "steps slider slider" 1.5rem
      "steps feet meter" 2.375rem
      / auto minmax(0, 1fr) min(26rem, 32%);
    gap: 0 1rem;
    margin-block: -0.375rem 0;
  }

  footer .steps { grid-template-columns: repeat(3, 2.5rem) 3.5rem }
  footer .steps button { height: 3rem }
  .replaying .meter button { font-size: 0.78rem }
}

/* Stacked */
@media (width <= 62rem) and (height > 31rem), (width < 34rem) {
  main > footer {
    grid-template: 2.75rem 3.25rem / minmax(0, 1fr);
    gap: 0.5rem 1.5rem;
  }

  footer.replaying {
    grid-template:
      "steps slider" 2.625rem
      "feet feet" 2.25rem
      "meter meter" 2.375rem
      / auto minmax(0, 1fr);
    gap: 0 0.75rem;
    margin-block: -0.375rem;
  }

  footer .steps { grid-template-columns: repeat(3, 2.75rem) 3.5rem }
  footer .steps button { height: 2.35rem }
  .replaying .meter button { font-size: 0.78rem }
}

/* Sideways */
@media (40rem <= width <= 62rem) and (height <= 31rem) {
  main > footer {
    grid-template: 3rem / minmax(0, 1fr) 42%;
    gap: 0.5rem;
  }

  footer.replaying {
    grid-template:
      "steps name slider slider" 1.375rem
      "steps feet feet meter" 2.25rem
      / auto 7.25rem minmax(0, 1fr) 36%;
    gap: 0 0.4rem;
    margin-block: -0.375rem -0.25rem;
  }

  footer .steps { grid-template-columns: repeat(3, 2.5rem) 3.5rem }
  footer .steps button { height: 3rem }
  .replaying .meter button { font-size: 0.72rem }
  .replaying .meter small { --size: 0.62rem }
  .replaying .footfalls { display: contents }
  .replaying h2 { grid-area: name }
  .replaying h2 small { display: inline }
  .replaying ol { grid-area: feet }

  .replaying li {
    padding-inline: 0.2rem;
    font-size: 0.66rem;
  }

  /* At just this height, the replay's buttons are those of Stacked. */
  @media (height = 31rem) {
    footer .steps { grid-template-columns: repeat(3, 2.75rem) 3.5rem }
    footer .steps button { height: 2.35rem }
  }
}

/* Short sideways */
@media (34rem <= width < 40rem) and (height <= 31rem) {
  main > footer {
    grid-template: 4.25rem / minmax(0, 1fr) 42%;
    gap: 0.5rem;
  }

  footer.replaying {
    grid-template:
      "steps slider slider" 2.375rem
      "feet feet meter" 2.375rem
      / auto minmax(0, 1fr) 42%;
    gap: 0.125rem 0.4rem;
    margin-block: -0.375rem -0.25rem;
  }

  footer .steps { grid-template-columns: repeat(3, 2.75rem) 3.5rem }
  footer .steps button { height: 2.35rem }
  footer .meter button { font-size: 0.78rem }
}

/* The rest size what's in the strip, across its layouts. They set nothing that a layout does, except
   that a rule for a replay outranks one for the strip at rest. */

/* The feet are small in both sideways layouts, and in Stacked on a phone. */
@media (width <= 40rem), (width <= 62rem) and (height <= 31rem) {
  footer h2 {
    flex-basis: 4.5rem;
    font-size: 1.3rem;
  }

  footer ol {
    flex: 1;
    gap: 0.25rem;
  }

  footer li {
    flex: auto;
    align-content: center;
    padding: 0.35rem 0.4rem;
    border-radius: 0.6rem;
    font-size: 0.72rem;
    text-align: center;
  }
}

/* They're narrower in a replay, at the narrow end of both wide layouts. */
@media (62rem < width <= 70rem) {
  .replaying li { padding-inline: 0.3rem }
}

/* A replay closes everything up, in every layout but Wide. */
@media (width <= 62rem), (height <= 31rem) {
  .replaying h2 { font-size: 1.1rem }
  .replaying h2 small { font-size: 0.8rem }
  .replaying li { padding-block: 0.15rem }
  .replaying .needle { scale: 0.7 }

  .replaying .meter button {
    padding: 0.1rem 0;
    border-top-width: 4px;
    line-height: 1.15;
  }

  footer .steps button {
    gap: 0.1rem;
    border-radius: 0.6rem;
    font-size: 0.68rem;
  }

  footer .steps svg {
    width: 1.15rem;
    height: 1.15rem;
  }
}
