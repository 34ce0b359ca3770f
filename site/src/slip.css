.notes, .settings {
  display: grid;
  grid-template-columns: fit-content(40%) 1fr;
  gap: 0.15rem 1rem;
  margin: 0;
  font-size: 0.92rem;
}

h3 {
  padding-top: 0.6rem;
  border-top: 1px solid var(--border);
  font-size: 0.95rem;
}

dt { color: var(--muted-foreground) }

dd {
  margin: 0;
  font-weight: 600;
}

/* There's room here for a warning's button to go beside its words. */
.problem { grid-template-columns: auto 1fr auto }
.problem button { grid-column: auto }

@media print {
  button { display: none }
}
