.doubts {
  display: grid;
  gap: 1rem;
  max-height: 20rem;
  margin: 0;
  padding: 1rem;
  overflow: auto;
  border: 1px solid var(--warning-mark);
  border-radius: var(--radius);
  background: var(--warning-soft);
  list-style: none;
}

.doubts > li { display: flex; gap: 0.75rem; margin: 0; }
.doubts > li > :global(svg) { flex: none; margin-top: 0.2rem; color: var(--warning); }
.doubted { font: 600 0.8125rem/1.6 var(--mono); overflow-wrap: anywhere; }
.quotes { margin: 0.25rem 0; padding-inline-start: 1.25rem; list-style: disc; }
.quotes li { margin: 0; font: 0.8125rem/1.6 var(--mono); overflow-wrap: anywhere; }
.row { margin-top: 0.5rem; }
