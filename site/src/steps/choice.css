.group {
  display: grid;
  gap: 0.5rem;
}

h2 { font-size: 1.05rem }

.choices {
  display: grid;
  grid-template-columns: repeat(auto-fit, minmax(13rem, 1fr));
  gap: 0.7rem;
}

.choice {
  display: flex;
  gap: 0.9rem;
  align-items: center;
  justify-content: start;
  padding: 0.7rem 1rem;
  border-radius: var(--radius);
  background: var(--card);
  box-shadow: inset 0 0 0 1px var(--input);
  text-align: start;
  white-space: normal;
}

.choice[aria-pressed=true] {
  background: color-mix(in srgb, var(--primary) 12%, var(--card));
  box-shadow: inset 0 0 0 3px var(--primary-text);
}

.words { display: grid }

small {
  color: var(--muted-foreground);
  font-size: 0.85rem;
  font-weight: 400;
}
