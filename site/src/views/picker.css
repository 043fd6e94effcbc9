.picker { display: grid; gap: 0.4rem; outline: none; }

.pick { display: flex; flex-wrap: wrap; align-items: center; gap: 0.4rem; }

.pick > :global(:first-child) { flex: 1 1 15rem; min-width: 0; }

.pick > button { border: 1px solid var(--border); }

.pick > button[aria-pressed="true"] { background: var(--primary); color: var(--primary-foreground); }

.suggestions { display: flex; flex-wrap: wrap; gap: 0.4rem; }

.suggestion { flex-wrap: wrap; height: auto; background: var(--selected); color: var(--primary-text); }

.suggestion span { font-weight: 400; }
