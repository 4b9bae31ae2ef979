.entry {
  display: grid;
  grid-template-columns: minmax(0, 1fr) auto auto;
  align-items: start;
  margin: 0;
  border-radius: var(--radius);
  scroll-margin: 6rem;
}
.entry:focus { outline: none; animation: found 2s; }
@keyframes found { from { background: var(--selected); box-shadow: 0 0 0 0.5rem var(--selected); } }

.count { margin-left: 0.5rem; color: var(--muted-foreground); font-variant-numeric: tabular-nums; }
.count.several { color: light-dark(#256b7e, #6bb9ce); font-weight: 650; }

.line { font: 1.0625rem/1.5 var(--serif); overflow-wrap: anywhere; }
.further { margin-left: 1.25rem; }
.line b { font-weight: 600; }
.line small {
  margin-left: 0.2rem;
  color: var(--muted-foreground);
  font: 0.8125rem var(--font-sans);
}
.pen { margin-left: 0.5rem; color: var(--primary-text); font-size: 0.75rem; }
.upgrade { margin: 0 0 0.3rem 1.25rem; color: var(--muted-foreground); font-size: 0.9375rem; }
