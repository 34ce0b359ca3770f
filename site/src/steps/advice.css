.advice, .warnings {
  display: grid;
  gap: 0.6rem;
}

.offer {
  justify-content: space-between;
  gap: 0.7rem;
  padding: 0.7rem 0.9rem;
  font-size: 0.95rem;
  text-align: start;
  white-space: normal;
}

.offer small {
  display: block;
  color: var(--muted-foreground);
  font-weight: 400;
}

.cover-warning {
  display: block;
  font-size: 0.85rem;
}

.difference {
  flex: none;
  padding: 0.2rem 0.6rem;
  border-radius: 1rem;
  background: #0a7366;
  color: white;
  font-size: 0.8rem;
}

.dearer {
  background: var(--yellow);
  color: var(--ink);
}
