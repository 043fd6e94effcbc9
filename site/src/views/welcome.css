.welcome {
  display: grid;
  grid-template-columns: repeat(auto-fit, minmax(min(24rem, 100%), 1fr));
  align-items: center;
  gap: 1.5rem 3rem;
  padding: clamp(1rem, 3vw, 2rem);
}

.pitch { display: grid; gap: 1rem; }

.pitch h2 { font-size: clamp(1.8rem, 4vw, 2.6rem); line-height: 1.1; }

.pitch p { color: var(--muted-foreground); font-size: 1.05rem; }

.pitch button { padding: 0.6rem 1.1rem; font-size: 1rem; }

figure { display: grid; grid-template-columns: minmax(0, 1fr); gap: 0.4rem; margin: 0; }

figure > :global(svg) { justify-self: center; color: var(--muted-foreground); }

pre { margin: 0; border: 0; background: #16293f; color: #d5dde7; font-size: 0.8rem; }

.outcome {
  display: grid;
  gap: 0.6rem;
  padding: 0.75rem 1rem;
  border: 1px solid var(--border);
  border-radius: var(--radius);
}

.outcome p { display: flex; flex-wrap: wrap; gap: 0 0.35rem; }
