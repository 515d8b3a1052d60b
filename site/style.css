@import "stet/look";
@import "./layout.css";

@palette { color: #e2483d; gray: cool }

:root {
  --night: #16233f;
  --dusk: #24365c;
  --frost: #eef3fc;
  --mist: #a9badb;
  --font-sans: ui-rounded, "SF Pro Rounded", "Nunito", "Segoe UI", system-ui, sans-serif;
  --font-heading: "Iowan Old Style", "Palatino Linotype", Georgia, "Liberation Serif", serif;
}

.shuffle { --hue: #b9b2f0 }
.walk { --hue: #8fd3f4 }
.trot { --hue: #ffd479 }
.gallop { --hue: #ff9a86 }

body { background: var(--night) }

main {
  background: var(--night);
  color: var(--frost);
  user-select: none;
  -webkit-user-select: none;
}

h1 {
  margin: 0;
  font: 700 1.9rem/1 var(--font-heading);
}

h1 span {
  display: block;
  color: var(--mist);
  font: italic 400 1.1rem/1.2 var(--font-heading);
}

/* A contrast theme has its own colors for whatever is picked or lit. */
@media (forced-colors: active) {
  [aria-pressed="true"],
  [aria-current="true"] {
    forced-color-adjust: none;
    background: Highlight !important;
    color: HighlightText !important;
  }
}
