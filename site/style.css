@import "stet/look";

@palette { color: #0a7366; gray: warm }

:root {
  --font-size: 17px;
  --radius: 14px;
  --font-sans: ui-rounded, "Hiragino Maru Gothic ProN", system-ui, sans-serif;

  --gutter: max(1rem, 2.5vw, (100vw - 72rem) / 2);
  --counter: light-dark(#f5f1e8, #171614);
  --mat: light-dark(#e5ded0, #2b2925);
  --ink: #26222e;
  --yellow: #ffc83d;
  --orange: #f2762e;
  --pink: #e5447a;
  --rainbow: linear-gradient(100deg, #ffd3e0, #ffe9a8 45%, #b8f0e2 75%, #c5dcff);
  --paper-shadow: 0 1px 2px #0003, 0 4px 10px #0002;
}

html, body { background: var(--counter) }

.screen {
  display: flex;
  flex: 1;
  flex-direction: column;
  gap: 1.25rem;
  padding: 1.2rem var(--gutter) 1.5rem;
}

.panel {
  padding: 1.1rem;
  border-radius: var(--radius);
  background: var(--card);
  box-shadow: 0 0 0 1px var(--border);
}

/* A panel that's a switch and its label. */
.setting {
  display: flex;
  gap: 0.8rem;
  align-items: center;
  padding: 0.8rem 0.9rem;
  font-size: 0.92rem;
}

.setting input { min-height: 0 }

h1, h2, h3, p { margin: 0 }
h1 { font-size: clamp(1.3rem, 3vw, 1.75rem) }

.notice {
  display: grid;
  grid-template-columns: auto 1fr;
  gap: 0.6rem;
  align-items: center;
  padding: 0.7rem 0.9rem;
  border-radius: var(--radius);
  font-size: 0.95rem;
  font-weight: 600;
}

.notice button { grid-column: 1 / -1 }

.notice.bad {
  background: light-dark(#fde0d8, #4a1d15);
  color: light-dark(#8f1f0f, #ffc4b8);
}

.notice.good {
  background: light-dark(#d5efe4, #123a31);
  color: light-dark(#07584d, #a5ecd6);
}

.lead { color: var(--muted-foreground) }

/* A grid of pages to tap. */
.tiles {
  display: grid;
  grid-template-columns: repeat(auto-fill, minmax(clamp(5rem, 11vw, 7.5rem), 1fr));
  gap: 1.3rem 1.1rem;
}

/* Pages are set out in the direction that they're read, so that a picture's halves meet. */
.tiles.spine-right { direction: rtl }

button.tile {
  position: relative;
  display: block;
  padding: 0;
  border-radius: 0;
  box-shadow: var(--paper-shadow);
  transition: opacity 0.15s, scale 0.15s;
}

/* Every control is large enough for a thumb. */
button, a.button, input {
  min-height: 3rem;
  font-size: 1rem;
  touch-action: manipulation;
}

button, a.button {
  padding-inline: 1.1rem;
  font-weight: 600;
}

button:not(.primary, .ghost, .plain, .danger, [role=tab]), a.button:not(.primary) {
  background: var(--card);
  box-shadow: inset 0 0 0 1px var(--input);
  color: var(--foreground);
}

button:not(:disabled):active, a.button:active { scale: 0.98 }

button.icon {
  width: 3rem;
  padding: 0;
}

.large:is(button, a) {
  min-height: 3.6rem;
  padding-inline: 1.6rem;
  font-size: 1.1rem;
}

/* Toasts, and a control that's tabbed to, stay clear of the bar that has the Next button. */
html { scroll-padding-bottom: 9rem }
.toasts { --toasts-inset: auto 1rem 9rem auto }

@media (width < 34rem) {
  .row > button { flex-grow: 1 }
  .lead { font-size: 0.92rem }
}

@media print {
  html, body { background: white }
}

@media (prefers-reduced-motion: reduce) {
  *, ::before, ::after {
    transition: none !important;
    animation: none !important;
  }
}
