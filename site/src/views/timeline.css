.board { display: grid; grid-template-columns: minmax(0, 1fr); gap: 0.9rem; }

.steps { display: grid; justify-items: start; gap: 0.5rem; }

.segmented { flex-wrap: wrap; }
