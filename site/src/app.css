.kiosk {
  display: flex;
  flex-direction: column;
  min-height: 100dvh;
  outline: none;
}

/* The stripes are a shop's awning. */
.top {
  display: flex;
  gap: 0.4rem;
  align-items: center;
  padding: 0.5rem var(--gutter) calc(0.5rem + 9px);
  background:
    linear-gradient(#0a9c88 0 3px, var(--yellow) 0 6px, var(--pink) 0) bottom / 100% 9px no-repeat,
    var(--card);
}

.logo {
  display: flex;
  gap: 0.6rem;
  align-items: center;
  margin-inline-end: auto;
  color: inherit;
  font-size: 1.2rem;
  font-weight: 800;
  text-decoration: none;
  white-space: nowrap;
}

/* A high price goes on a line of its own, so that it doesn't widen the page. */
.top .basket {
  flex-shrink: 1;
  text-align: center;
  white-space: normal;
}

.unreadable { margin: 1rem var(--gutter) 0 }

@media (width < 34rem) {
  .top:has(.basket) .logo span {
    position: absolute;
    opacity: 0;
    pointer-events: none;
  }
}

@media (width < 24rem) {
  .top .basket { padding-inline: 0.6rem }
  .basket :global(svg) { display: none }
}

@media print {
  .top { display: none }
}
