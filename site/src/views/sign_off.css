.sign-off {
  display: flex;
  flex-wrap: wrap;
  align-items: center;
  justify-content: space-between;
  gap: 0.5rem;
  padding-top: 0.8rem;
  border-top: 1px solid var(--border);
  outline: none;
}

form { display: flex; flex: 0 1 26rem; flex-flow: row nowrap; align-items: center; gap: 0.5rem; }

form input { flex: 1; min-width: 0; }

form button { flex: none; }

.refusal { flex-basis: 100%; }

.checked { font-family: var(--font-heading); font-size: 1.15rem; font-weight: 600; overflow-wrap: anywhere; }

.signature { display: none; }

@media print {
  .sign-off { padding: 0; border: 0; }
  .checked { margin-top: 1.5rem; }
  .signature { display: block; width: 20rem; margin-top: 3rem; border-top: 1px solid; font-size: 0.8rem; }
}
