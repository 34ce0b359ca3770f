.desk {
  display: grid;
  grid-template-columns: minmax(0, 1fr) 24rem;
  gap: 1.2rem;
  align-items: start;
}

.openings {
  display: grid;
  grid-template-columns: repeat(auto-fill, minmax(8.8rem, 1fr));
  gap: 1.3rem 1rem;
  padding: 1.2rem;
  border-radius: var(--radius);
  background: var(--mat);
}

.spine-right { direction: rtl }

.opening {
  display: grid;
  grid-template-columns: 1fr 1fr;
}

.front .slot { grid-column: 2 }

.slot {
  display: grid;
  grid-template-columns: 100%;
  gap: 0.45rem;
  align-content: start;
  min-width: 0;
}

.sheet {
  position: relative;
  box-shadow: var(--paper-shadow), 0 0 0 0.5px #0005;
}

.broken .sheet::after {
  content: "Split";
  position: absolute;
  inset: 0;
  border: 3px solid #c8321e;
  background: linear-gradient(#c8321e 1.15rem, #0000 0);
  color: white;
  font-size: 0.75rem;
  font-weight: 700;
  line-height: 1rem;
  text-align: center;
}

.slot button {
  gap: 0.1rem;
  margin-inline: 2px;
  padding: 0;
  font-size: 0.8rem;
  direction: ltr;
}

/* The cover's warning spreads into the empty half of its opening. */
.slot button:has(small) {
  flex-wrap: wrap;
  justify-self: end;
  width: calc(200% - 4px);
  padding: 0.3rem;
  white-space: normal;
}

.slot small {
  flex-basis: 100%;
  color: inherit;
  font-size: inherit;
}

@media (width < 56rem) {
  .desk { grid-template-columns: minmax(0, 1fr) }

  .openings {
    order: 1;
    grid-template-columns: repeat(auto-fill, minmax(8.6rem, 1fr));
    padding: 0.8rem;
  }
}
