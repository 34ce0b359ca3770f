.tray {
  display: grid;
  grid-template-columns: repeat(auto-fill, minmax(min(100%, var(--least)), 1fr));
  gap: 1rem;
  margin: 0;
  padding: 0;
  list-style: none;
  --least: 17rem;
}

.one_sided { --least: 9.5rem }

.sheet {
  display: grid;
  gap: 0.6rem;
  margin: 0;
  padding: 0.7rem 1.1rem 0.9rem;
  border-radius: var(--radius);
  background: var(--mat);
}

.two_sided .sheet { grid-template-columns: 1fr 1fr }

header {
  display: flex;
  grid-column: 1 / -1;
  align-items: center;
  justify-content: space-between;
}

h2 { font-size: 1.05rem }

.nest {
  width: 3.2rem;
  fill: none;
  stroke: color-mix(in srgb, var(--foreground) 25%, transparent);
  stroke-width: 2;
  stroke-linecap: round;
  stroke-linejoin: round;
}

.nest .this {
  stroke: var(--pink);
  stroke-width: 3.5;
}

.side { margin: 0 }

.paper {
  position: relative;
  display: flex;
  box-shadow: var(--paper-shadow);
}

.creased::after {
  content: "";
  position: absolute;
  inset: -0.3rem auto -0.3rem calc(50% - 1px);
  border-left: 2px dashed #8a857c;
}

figcaption {
  display: flex;
  flex-wrap: wrap;
  align-items: center;
  justify-content: space-between;
  margin-top: 0.45rem;
  color: var(--foreground);
  font-size: 0.85rem;
}

.rate {
  padding: 0.1rem 0.5rem;
  border-radius: 1rem;
  background: white;
  color: var(--ink);
  font-size: 0.78rem;
  font-weight: 700;
}

.color { background: var(--rainbow) }

.skipped {
  background: #0a7366;
  color: white;
}
