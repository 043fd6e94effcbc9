.masthead {
  display: flex;
  align-items: center;
  gap: 1rem;
  min-height: 3.6rem;
  padding: 0.6rem max(1rem, (100% - 76rem) / 2);
  background: #16293f;
  color: #f3efe4;
}

.masthead h1 {
  display: flex;
  align-items: center;
  gap: 0.55rem;
  font-size: 1.45rem;
}

.masthead h1 :global(svg) { color: #e2b857; }

.masthead p { color: #b7c3d1; }

.masthead button {
  margin-inline-start: auto;
  border-color: #55687e;
  background: none;
  color: inherit;
}

.masthead button:hover { background: #27405c; }

.stages {
  position: sticky;
  top: 0;
  z-index: 5;
  padding-inline: max(1rem, (100% - 76rem) / 2);
  border-bottom: 1px solid var(--border);
  background: var(--card);
}

.stages :global([role="tablist"]) { gap: 1.5rem; margin: 0; border: 0; box-shadow: none; }

.stages :global([role="tab"]) { min-height: 3.1rem; gap: 0.5rem; font-size: 0.95rem; }

.step {
  display: grid;
  place-items: center;
  width: 1.45rem;
  height: 1.45rem;
  border-radius: 50%;
  background: var(--accent);
  font-size: 0.78rem;
}

.stages :global([aria-selected="true"]) .step { background: var(--primary); color: var(--primary-foreground); }

footer { text-align: end; }

main {
  max-width: 78rem;
  margin-inline: auto;
  padding: 1.5rem 1rem 4rem;
}

/* On a phone, all four stages have to fit, so what's left to do shrinks to a dot. */
@media (max-width: 46rem) {
  .stages :global([role="tablist"]) { justify-content: space-between; gap: 0.5rem; }
  .step { display: none; }

  .to-do {
    width: 0.5rem;
    height: 0.5rem;
    min-height: 0;
    padding: 0;
    overflow: hidden;
    border-radius: 50%;
    background: var(--waiting);
    font-size: 0;
  }
}

@media print {
  main { max-width: none; padding: 0; }
}
