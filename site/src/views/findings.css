.findings {
  display: grid;
  gap: 0.4rem;
  margin: 0;
  padding: 0;
  list-style: none;
  outline: none;
}

.findings:not(:has(li)) { display: none; }

.finding {
  display: flex;
  flex-wrap: wrap;
  align-items: center;
  gap: 0.35rem 0.6rem;
  padding: 0.45rem 0.7rem;
  border-radius: var(--radius);
  background: var(--secondary);
  font-size: 0.875rem;
}

.finding.open { background: var(--warning-soft); }

.finding.open > :global(svg) { color: var(--warning); }

.finding p { flex: 1 1 13rem; overflow-wrap: anywhere; }
