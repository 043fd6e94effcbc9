.clock-form {
  display: flex;
  flex: 1 1 100%;
  flex-flow: row wrap;
  align-items: end;
  gap: 0.5rem;
}

.clock-form input { width: 4.5rem; }

.clock-form button { align-self: end; border: 1px solid var(--input); }
