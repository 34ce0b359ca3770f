.welcome {
  display: grid;
  grid-template-columns: 5fr 6fr;
  gap: 3.5rem;
  align-items: center;
  margin-block: auto;
}

.pitch {
  display: grid;
  gap: 1.4rem;
}

.pitch h1 {
  font-size: clamp(2rem, 4.2vw, 3.2rem);
  font-weight: 800;
  line-height: 1.08;
}

.pitch p {
  color: var(--muted-foreground);
  font-size: 1.1rem;
}

@media (width < 56rem) {
  .welcome {
    grid-template-columns: 1fr;
    gap: 2rem;
  }
}
