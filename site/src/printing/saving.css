.saving {
  display: flex;
  flex-wrap: wrap;
  gap: 0.6rem;
  align-items: center;
}

@media (width < 38rem) {
  .saving > * { flex-grow: 1 }
}

@media print {
  button { display: none }
}
