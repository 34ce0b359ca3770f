/* The mask tears the bottom edge off the roll. */
.receipt {
  display: grid;
  gap: 0.9rem;
  padding: 1.4rem 1.3rem 2.2rem;
  background: white;
  color: var(--ink);
  font-family: ui-monospace, Menlo, Consolas, "Liberation Mono", monospace;
  mask: conic-gradient(from -45deg at bottom, #0000, #000 1deg 89deg, #0000 90deg) 50% / 18px 100%;
}

h2 {
  font-family: inherit;
  font-size: 1.1rem;
  letter-spacing: 0.2em;
  text-align: center;
  text-transform: uppercase;
}

.charges {
  border: 0;
  border-radius: 0;
  --row-background: white;
}

/* The figures get the width that they need, and the title wraps in what's left. */
.charges :global(table) {
  table-layout: auto;
  min-width: 0;
}

.charges :global(th:first-child) { width: 100% }

.charges :global(:is(th, td)) {
  min-width: 0;
  padding-inline: 0.3rem;
  background: white;
  font-size: 0.88rem;
}

.item { overflow-wrap: anywhere }

.item small {
  display: block;
  font-size: 0.78rem;
  color: #625d56;
}

.total {
  display: flex;
  flex-wrap: wrap;
  gap: 0 1rem;
  align-items: baseline;
  padding-top: 0.7rem;
  border-top: 2px dashed #8a857c;
}

.total span { flex: 1 }

.total strong {
  margin-inline-start: auto;
  font-size: 1.9rem;
}

.purse {
  display: flex;
  flex-wrap: wrap;
  gap: 0.6rem 1.2rem;
  align-items: center;
  justify-content: center;
  margin: 0;
  padding: 0;
  font-weight: 700;
  list-style: none;
}

.purse li { margin: 0 }

.coin {
  display: inline-grid;
  place-items: center;
  width: 3.2rem;
  height: 3.2rem;
  border-radius: 50%;
  background: linear-gradient(135deg, #fff9, #fff0 60%), var(--metal, #c3c7cc);
  box-shadow: inset 0 0 0 3px #0002, 0 2px 0 #0004;
  font-size: 0.85rem;
}

.yen-500 { --metal: #e2c469; width: 3.6rem; height: 3.6rem }
.yen-50 { width: 2.9rem; height: 2.9rem }
.yen-10 { --metal: #d99a68 }

.small-print {
  color: #625d56;
  font-size: 0.75rem;
  text-align: center;
}
