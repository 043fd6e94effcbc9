@import "stet/look";

@palette { color: #1f4e79; gray: warm }

:root {
  --font-heading: "Iowan Old Style", "Palatino Linotype", Palatino, Georgia, "Liberation Serif", serif;
  --desk: light-dark(#f6f4ef, #12100e);
  --attending: light-dark(#2b7f6c, #47ad95);
  --courtroom: light-dark(#6a4bb5, #8f73dc);
  --waiting: light-dark(#efb02e, #e3a92f);
  --dropout: light-dark(#cf3232, #ff6f66);
}

html, body { background: var(--desk); }

h1, h2, h3, h4, p { margin: 0; }

h1, h2 { font-family: var(--font-heading); font-weight: 600; }

h2 { font-size: 1.65rem; }

h3 { font-size: 1.1rem; }

.card { background: var(--card); }

/* Each stage begins with what it's for, and its buttons. */
.lead {
  display: flex;
  flex-wrap: wrap;
  align-items: end;
  justify-content: space-between;
  gap: 1rem;
}

.lead p {
  max-width: 46rem;
  margin-top: 0.25rem;
  color: var(--muted-foreground);
}

.stage {
  display: grid;
  grid-template-columns: minmax(0, 1fr);
  gap: 1.25rem;
}

@media print {
  html, body { background: none; }
  .screen-only { display: none !important; }
}
