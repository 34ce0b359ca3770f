.single, .picture {
  display: grid;
  grid-template-rows: 1fr 3rem;
  gap: 0.5rem;
  min-width: 0;
}

.picture { grid-column: span 2 }

.pages {
  position: relative;
  display: flex;
  align-self: center;
  box-shadow: var(--paper-shadow);
}

/* The margin makes up for the gap between two columns, so that all the pages are one size. */
.picture .pages {
  margin-inline: 0.55rem;
  outline: 3px solid var(--tone);
  --tone: #0a7366;
}

.picture .pages > div { flex: 1 }
.broken .pages { --tone: #c8321e }
.left-out { opacity: 0.3 }

.verdict {
  position: absolute;
  top: -0.75rem;
  left: 50%;
  translate: -50%;
  padding: 0.05rem 0.7rem;
  border-radius: 1rem;
  background: var(--tone);
  color: white;
  font-size: 0.85rem;
  font-weight: 700;
}

button {
  padding-inline: 0;
  font-size: 0.9rem;
  direction: ltr;
}
