.sheet {
  display: grid;
  grid-template-columns: minmax(0, 1fr);
  gap: 0.75rem;
  padding: clamp(1rem, 3vw, 1.75rem);
  box-shadow: 0 1px 6px #0000000d;
}

.sheet > header {
  display: flex;
  align-items: start;
  justify-content: space-between;
  gap: 1rem;
  padding-bottom: 0.8rem;
  border-bottom: 3px double var(--input);
  overflow-wrap: anywhere;
}

.sheet h3 { font-family: var(--font-heading); font-size: 1.5rem; }

.court { font-size: 0.72rem; letter-spacing: 0.07em; text-transform: uppercase; }

.court, .called, .onlookers, small { color: var(--muted-foreground); }

.stamp {
  flex: none;
  margin: 0.3rem;
  padding: 0.1rem 0.6rem;
  border: 2px solid;
  border-radius: 4px;
  color: var(--destructive);
  font-weight: 700;
  letter-spacing: 0.14em;
  text-transform: uppercase;
  rotate: -4deg;
}

.notice {
  display: flex;
  flex-wrap: wrap;
  align-items: center;
  gap: 0.4rem 0.65rem;
  padding: 0.55rem 0.8rem;
  border-inline-start: 4px solid var(--primary-text);
  border-radius: 4px;
  background: var(--selected);
  print-color-adjust: exact;
}

.notice p { flex: 1 1 13rem; overflow-wrap: anywhere; }

.kept-waiting { border-color: var(--waiting); background: var(--warning-soft); font-weight: 600; }

.sheet :global(tr:has(.waited)) { --row-background: var(--warning-soft); print-color-adjust: exact; }

.waited { box-shadow: 0 0 0 1px var(--waiting); }

/* Every sheet has the same columns, whatever is in them. */
@media (min-width: 48rem), print {
  .sheet :global(table) { table-layout: fixed; width: 100%; }
  .sheet :global(th:nth-child(1)) { width: 27%; }
  .sheet :global(th:nth-child(2)) { width: 10.5rem; }
  .sheet :global(th:nth-child(3)) { width: 7.5rem; }
}

.who, .course { display: grid; padding-block: 0.25rem; overflow-wrap: anywhere; }

.course { flex: 1; min-width: 0; gap: 0.3rem; }

.course-cell { display: flex; align-items: center; gap: 0.6rem; width: 100%; }

.row-controls { display: flex; }

/* On a phone, the remarks need the whole width. */
@media screen and (max-width: 48rem) {
  .course-cell { flex-wrap: wrap; justify-content: end; gap: 0; }
  .course { flex-basis: 100%; }
}

.row-controls button { color: var(--muted-foreground); }

.who small { font-weight: 400; }

.note { font-size: 0.875rem; }

.attended { font-variant-numeric: tabular-nums; }

.onlookers, .set-aside { font-size: 0.875rem; }

.sheet > footer { display: flex; flex-wrap: wrap; align-items: center; justify-content: space-between; gap: 0.5rem; }

@media print {
  .sheet { padding: 0; border: 0; box-shadow: none; }
}
