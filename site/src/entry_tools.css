.sources {
  display: grid;
  grid-column: 1 / -1;
  gap: 0.35rem;
  margin: 0.1rem 0 0.6rem;
  padding: 0.6rem 0.75rem;
  border-left: 3px solid light-dark(#2f7f95, #6bb9ce);
  border-radius: 0 var(--radius) var(--radius) 0;
  background: var(--muted);
  list-style: none;
  font-size: 0.8125rem;
}

li { display: flex; flex-wrap: wrap; gap: 0 0.6rem; align-items: baseline; margin: 0; }
code { padding: 0; background: none; color: var(--muted-foreground); }
.source { overflow-wrap: anywhere; }
small { color: var(--muted-foreground); }
.tools { display: flex; flex-wrap: wrap; gap: 0 0.9rem; margin-left: auto; }
.tools button { font-size: inherit; }
