@import "stet/look";

@palette { color: #e2483d; gray: cool }

:root {
  --night: #16233f;
  --dusk: #24365c;
  --frost: #eef3fc;
  --mist: #a9badb;
  --font-sans: ui-rounded, "SF Pro Rounded", "Nunito", "Segoe UI", system-ui, sans-serif;
  --font-heading: "Iowan Old Style", "Palatino Linotype", Georgia, "Liberation Serif", serif;
}

.shuffle { --hue: #b9b2f0 }
.walk { --hue: #8fd3f4 }
.trot { --hue: #ffd479 }
.gallop { --hue: #ff9a86 }

body { background: var(--night) }

main {
  display: grid;
  grid-template: auto minmax(6.75rem, 1fr) auto / minmax(0, 1fr);
  gap: 0.75rem;
  box-sizing: border-box;
  height: 100dvh;
  padding: 0.75rem 1.25rem;
  background: var(--night);
  color: var(--frost);
  user-select: none;
  -webkit-user-select: none;
}

main > header {
  display: grid;
  grid-template-columns: 1fr auto 1fr;
  align-items: center;
  gap: 0.5rem 1rem;
}

h1 {
  margin: 0;
  font: 700 1.9rem/1 var(--font-heading);
}

h1 span {
  display: block;
  color: var(--mist);
  font: italic 400 1.1rem/1.2 var(--font-heading);
}

.toasts { --toasts-inset: auto 2rem 5.75rem auto }

@media (max-width: 70rem) {
  main > header { grid-template-columns: auto 1fr auto }
}

/* On a phone or an upright tablet, the tools get a row of their own. */
@media (max-width: 56rem) and (min-height: 31rem), (width < 34rem) {
  main {
    gap: 0.5rem;
    padding: 0.5rem 0.6rem;
  }

  main > header {
    grid-template-columns: auto minmax(0, 1fr);
    gap: 0.2rem 0.75rem;
  }

  .toasts { --toasts-inset: auto 1rem 8rem auto }
}

@media (max-width: 30rem), (max-height: 31rem) {
  h1 { font-size: 1.3rem }
  h1 span { font-size: 0.9rem }
}

@media (max-height: 31rem) {
  main {
    gap: 0.4rem;
    padding: 0.3rem 0.75rem;
  }

  main > header { gap: 0.5rem }
}

/* In a small window, the title is left to screen readers. */
@media (width < 40rem) and (max-height: 31rem) {
  h1 {
    position: absolute;
    width: 1px;
    height: 1px;
    overflow: hidden;
    clip-path: inset(50%);
  }

  main > header { grid-template-columns: minmax(0, 1fr) auto }
}

@media (width < 34rem) and (max-height: 31rem) {
  main { padding: 0.375rem 0.6rem }

  main > header {
    grid-template-columns: minmax(0, 1fr);
    gap: 0.1rem;
  }
}

/* A contrast theme has its own colors for whatever is picked or lit. */
@media (forced-colors: active) {
  [aria-pressed="true"],
  [aria-current="true"] {
    forced-color-adjust: none;
    background: Highlight !important;
    color: HighlightText !important;
  }
}
