.range-pad { width: min(26rem, 100vw - 2rem) }

form { gap: 0.7rem }

input {
  font-size: 1.3rem;
  font-weight: 700;
}

.reading { overflow-wrap: anywhere }

.keys {
  display: grid;
  grid-template-columns: repeat(3, 1fr);
  gap: 0.45rem;
}

.keys button { min-height: 3.4rem }
.keys button:not(.word) { font-size: 1.35rem }
