@import "stet/look";

@palette { color: #0a7366; gray: warm }

:root {
  --font-size: 17px;
  --radius: 14px;
  --font-sans: ui-rounded, "Hiragino Maru Gothic ProN", system-ui, sans-serif;

  --counter: light-dark(#f5f1e8, #171614);
  --mat: light-dark(#e5ded0, #2b2925);
  --ink: #26222e;
  --yellow: #ffc83d;
  --orange: #f2762e;
  --pink: #e5447a;
  --rainbow: linear-gradient(100deg, #ffd3e0, #ffe9a8 45%, #b8f0e2 75%, #c5dcff);
  --paper-shadow: 0 1px 2px #0003, 0 4px 10px #0002;
}

body { background: var(--counter) }

/* Every control is large enough for a thumb. */
button, a.button, input {
  min-height: 3rem;
  font-size: 1rem;
  touch-action: manipulation;
}

button, a.button {
  padding-inline: 1.1rem;
  font-weight: 600;
}

button.icon {
  width: 3rem;
  padding: 0;
}

.large:is(button, a) {
  min-height: 3.6rem;
  padding-inline: 1.6rem;
  font-size: 1.1rem;
}

@media (prefers-reduced-motion: reduce) {
  *, ::before, ::after {
    transition: none !important;
    animation: none !important;
  }
}
