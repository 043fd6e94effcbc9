.session-title { flex: 0 1 28rem; }

.sources {
  display: grid;
  grid-template-columns: repeat(2, minmax(0, 1fr));
  grid-template-rows: auto 1fr;
  align-items: start;
  gap: 1.25rem;
}

.source {
  --code-min-height: 9.5rem;
  --code-max-height: 19.5rem;
  display: grid;
  grid-template-columns: minmax(0, 1fr);
  gap: 0.5rem;
}

.source-log {
  --code-min-height: 27.5rem;
  --code-max-height: 36rem;
  grid-row: span 2;
}

.source > header {
  display: flex;
  align-items: center;
  gap: 0.6rem;
}

.source > header > :global(button) { margin-inline-start: auto; }

@media (max-width: 52rem) {
  .sources { grid-template-columns: minmax(0, 1fr); }
  .source-log { --code-min-height: 12rem; --code-max-height: 20rem; }
}
