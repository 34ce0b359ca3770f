.steps {
  display: flex;
  gap: 0.4rem;
  padding: 0.9rem var(--gutter) 0.2rem;
  border: 0;
  box-shadow: none;
}

.steps :global([role=tab]) {
  flex: 1 1 auto;
  gap: 0.5rem;
  justify-content: center;
  min-width: 0;
  margin: 0;
  padding-inline: 0.5rem;
  border: 0;
  border-radius: 2rem;
  background: var(--mat);
  box-shadow: none;
  color: var(--foreground);
}

.steps :global([role=tab][aria-selected=true]) {
  background: var(--primary);
  color: var(--primary-foreground);
}

.step-number { opacity: 0.75 }

.step {
  display: flex;
  flex: 1;
  flex-direction: column;
  gap: 1rem;
  padding: 0;
}

.bottom {
  position: sticky;
  bottom: 0;
  z-index: 5;
  display: flex;
  gap: 0.6rem;
  align-items: center;
  justify-content: space-between;
  padding: 0.6rem var(--gutter);
  background: var(--card);
  box-shadow: 0 -1px 0 var(--border);
}

.meter {
  display: flex;
  gap: 0 clamp(0.8rem, 3vw, 2.5rem);
  justify-content: space-between;
  margin: 0;
  padding: 0.35rem 1.4rem;
  border-radius: 10px;
  background: #10241f;
  color: #8cf5d2;
  font-variant-numeric: tabular-nums;
  text-align: center;
}

.meter dt {
  color: #a5c4bb;
  font-size: 0.72rem;
  white-space: nowrap;
}

.meter dd {
  margin: 0;
  font-size: 1.35rem;
  font-weight: 700;
  line-height: 1.25;
}

.alarm :is(dt, dd) { color: #ff9d8a }
.price dd { color: var(--yellow) }

/* On a narrow screen, a name that's out of sight is still there for a screen reader. */
@media (width < 52rem) {
  .steps { gap: 0.2rem }

  .steps :global([aria-selected=false]) .step-name {
    position: absolute;
    width: 1px;
    overflow: hidden;
    opacity: 0;
  }
}

@media (width < 42rem) {
  .bottom { flex-wrap: wrap }
  .bottom button { flex: 1; min-height: 3rem }
  .meter { flex-basis: 100%; order: -1 }
}

@media print {
  .steps, .bottom { display: none }
}
