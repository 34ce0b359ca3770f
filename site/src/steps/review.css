.review {
  display: grid;
  grid-template-columns: minmax(0, 1fr) 20rem;
  gap: 1.2rem;
  align-items: start;
}

/* The book is as large as it can be while its buttons stay in view. */
.lectern {
  display: grid;
  grid-template-columns: minmax(0, max(24rem, (100dvh - 26.3rem) * 200 / 141));
  justify-content: center;
  padding: 1.5rem 1rem 1rem;
  border-radius: var(--radius);
  background: var(--mat);
}

.remarks, [role=status] {
  display: grid;
  gap: 0.6rem;
}

h2 {
  font-size: 1.2rem;
  overflow-wrap: anywhere;
}

@media (width < 56rem) {
  .review { grid-template-columns: minmax(0, 1fr) }
  .remarks { display: flex; flex-direction: column-reverse }
}
