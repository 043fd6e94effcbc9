.lead .progress { display: grid; gap: 0.25rem; width: 12rem; }

section { display: grid; grid-template-columns: minmax(0, 1fr); gap: 0.5rem; }

.devices { margin: 0; padding: 0; list-style: none; }

.device {
  display: grid;
  grid-template-columns: repeat(auto-fit, minmax(min(21rem, 100%), 1fr));
  align-items: start;
  gap: 0.6rem 2.5rem;
  margin: 0;
  padding: 0.9rem 1.25rem;
}

.device + .device { border-top: 1px solid var(--border); }

.facts, .choice { display: grid; grid-template-columns: minmax(0, 1fr); gap: 0.35rem; }

h4 { display: flex; align-items: center; gap: 0.45rem; font-size: 1rem; overflow-wrap: anywhere; }

h4 :global(svg) { color: var(--attending); }

.unknown h4 :global(svg), .held-back, .question { color: var(--warning); }

.held-back, .question { font-weight: 600; }

.when, .twins, .edited, .reason, .part { color: var(--muted-foreground); }

.split { justify-self: start; font-size: 0.8rem; }
