.entries { display: grid; gap: 0.4rem; margin: 0; padding: 0; list-style: none; outline: none; }

.entries:not(:has(li)) { display: none; }

.entries li {
  display: flex;
  align-items: center;
  justify-content: space-between;
  gap: 0.6rem;
  margin: 0;
  padding: 0.4rem 0.6rem;
  border-inline-start: 4px solid var(--courtroom);
  border-radius: 4px;
  background: var(--secondary);
}

.times { display: grid; grid-template-columns: repeat(2, minmax(0, 1fr)); gap: 0.75rem; }
