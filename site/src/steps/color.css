.tally {
  margin-inline-start: auto;
  font-size: 0.95rem;
  font-weight: 600;
}

.tag {
  display: block;
  padding-block: 0.35rem;
  background: #e9e6e0;
  color: var(--ink);
  font-size: clamp(0.68rem, 1.3vw, 0.85rem);
  text-align: center;
}

.color { background: var(--rainbow) }

.free {
  background: #0a7366;
  color: white;
}
