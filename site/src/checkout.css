.checkout {
  display: grid;
  grid-template-columns: minmax(0, 1fr) 26rem;
  gap: 2rem;
  align-items: start;
}

.documents {
  display: grid;
  gap: 1rem;
}

.document {
  display: grid;
  grid-template-columns: 6.5rem minmax(0, 1fr) auto;
  gap: 0.7rem 1.1rem;
}

.cover {
  grid-row: span 2;
  align-self: start;
  box-shadow: var(--paper-shadow);
}

h2 {
  font-size: 1.25rem;
  overflow-wrap: anywhere;
}

.sum {
  display: grid;
  align-content: start;
  text-align: end;
}

.cost { font-size: 1.25rem }

.details {
  display: grid;
  grid-column: 2 / -1;
  gap: 0.6rem;
}

.actions {
  display: flex;
  flex-wrap: wrap;
  grid-column: 1 / -1;
  gap: 0.4rem;
  align-items: center;
}

.tools {
  display: flex;
  gap: 0.4rem;
  margin-inline-start: auto;
}

.format { font-size: 0.9rem }

@media (width < 60rem) {
  .checkout { grid-template-columns: minmax(0, 1fr) }
}

@media (width < 38rem) {
  .document { grid-template-columns: 4rem minmax(0, 1fr) auto }
  .cover { grid-row: auto }
  .details { grid-column: 1 / -1 }
  .tools { flex-basis: 100% }
  .tools > :first-child { flex: 1 }
  h1 { flex-basis: 100% }
}

@media print {
  button, .actions { display: none }
  .document { break-inside: avoid }
}
