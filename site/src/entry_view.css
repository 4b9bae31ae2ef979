.entry { margin: 0; }
.line { font: 1.0625rem/1.5 var(--serif); overflow-wrap: anywhere; }
.further { margin-left: 1.25rem; }
.line b { font-weight: 600; }
.line small { margin-left: 0.2rem; color: var(--muted-foreground); font: 0.8125rem var(--font-sans); }
.pen { margin-left: 0.5rem; color: var(--primary-text); font-size: 0.75rem; }
.upgrade { margin: 0 0 0.3rem 1.25rem; color: var(--muted-foreground); font-size: 0.9375rem; }
