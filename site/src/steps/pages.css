.fields {
  display: flex;
  flex-wrap: wrap;
  gap: 0.8rem 1.5rem;
  align-items: end;
}

.name { flex: 1 1 14rem }

.name, .field {
  display: grid;
  gap: 0.3rem;
  font-size: 0.9rem;
  font-weight: 600;
}

.left-out {
  opacity: 0.35;
  scale: 0.88;
}

/* A long name makes its own tile taller, and no other. */
.tiles { align-items: start }

.file-name {
  display: block;
  padding: 0.2rem 0.3rem;
  font-size: 0.72rem;
  font-weight: 400;
  text-align: center;
  white-space: normal;
  overflow-wrap: anywhere;
  direction: ltr;
}

.tick {
  position: absolute;
  top: -0.5rem;
  right: -0.5rem;
  display: grid;
  place-items: center;
  width: 1.8rem;
  height: 1.8rem;
  border-radius: 50%;
  background: var(--primary);
  box-shadow: 0 0 0 2px var(--counter);
  color: var(--primary-foreground);
}

@media (width < 34rem) {
  .fields {
    display: grid;
    gap: 0.6rem;
  }

  .fields :global(.images) { display: grid }

  .field {
    grid-template-columns: 1fr auto;
    align-items: center;
  }
}
