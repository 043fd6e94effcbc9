.masthead {
  display: flex;
  align-items: center;
  gap: 1rem;
  padding: 0.8rem max(1rem, (100% - 76rem) / 2);
  background: #16293f;
  color: #f3efe4;
}

.masthead h1 {
  display: flex;
  align-items: center;
  gap: 0.55rem;
  font-size: 1.45rem;
}

.masthead h1 :global(svg) { color: #e2b857; }

.masthead p { color: #b7c3d1; }

.masthead button {
  margin-inline-start: auto;
  border-color: #55687e;
  background: none;
  color: inherit;
}

.masthead button:hover { background: #27405c; }

main {
  max-width: 78rem;
  margin-inline: auto;
  padding: 1.5rem 1rem 4rem;
}

@media print {
  main { max-width: none; padding: 0; }
}
