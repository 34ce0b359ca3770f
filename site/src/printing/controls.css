.saving {
  display: flex;
  flex-wrap: wrap;
  gap: 0.6rem;
  align-items: center;
}

.working {
  display: grid;
  gap: 1rem;
  font-variant-numeric: tabular-nums;
}

.working button { margin: 0 }
progress { width: 100% }

@media (width < 38rem) {
  .saving > * { flex-grow: 1 }
}

@media print {
  button { display: none }
}
