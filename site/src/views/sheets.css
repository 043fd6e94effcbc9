.desk {
  display: grid;
  grid-template-columns: 14.5rem minmax(0, 1fr);
  align-items: start;
  gap: 1.25rem;
}

.index {
  position: sticky;
  top: 4.2rem;
  display: grid;
  gap: 0.2rem;
  max-height: calc(100dvh - 5rem);
  overflow: auto;
}

.index button {
  display: grid;
  justify-content: stretch;
  justify-items: start;
  gap: 0.15rem;
  padding: 0.55rem 0.7rem;
  border-radius: var(--radius);
  text-align: start;
  overflow-wrap: anywhere;
}

.index button:hover { background: var(--accent); }

.index small { color: var(--muted-foreground); }

.flags { display: flex; flex-wrap: wrap; gap: 0.25rem; }

.paper { margin-bottom: 1.5rem; scroll-margin-top: 4.2rem; }

@media (max-width: 68rem) {
  .desk { grid-template-columns: minmax(0, 1fr); }
  .index { position: static; grid-auto-flow: column; grid-auto-columns: 13rem; align-items: start; }
}

@media print {
  .desk { display: block; }
  .paper + .paper { break-before: page; }
}
