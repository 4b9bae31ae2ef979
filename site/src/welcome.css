.welcome { display: grid; gap: 1.5rem; max-width: 50rem; padding: clamp(0rem, 3vw, 2.5rem); }
h2 { font: 600 clamp(1.9rem, 4vw, 3rem) / 1.1 var(--serif); letter-spacing: -0.02em; }
h2 em { display: block; color: var(--primary-text); }
.pitch { max-width: 38rem; color: var(--muted-foreground); font-size: 1.0625rem; }
ul { margin: 0; padding: 0; list-style: none; }

.example { display: grid; grid-template-columns: 1fr auto 1fr; gap: 1.25rem; align-items: center; }
.before { display: grid; gap: 0.3rem; font: 0.8125rem var(--mono); }
.before li {
  margin: 0;
  padding: 0.4rem 0.7rem;
  border-left: 3px solid var(--tone);
  border-radius: 0 4px 4px 0;
  background: color-mix(in srgb, var(--tone) 11%, var(--card));
}
.before .canceled { text-decoration: line-through; }
.before .hidden { color: var(--muted-foreground); }

.after {
  display: grid;
  padding: 1.5rem;
  border: 1px solid var(--border);
  border-radius: var(--radius);
  background: var(--card);
  box-shadow: var(--paper-shadow);
  font: 1.0625rem/1.5 var(--serif);
}
.after strong { font-size: 1.5rem; }
.after b { margin-top: 0.9rem; color: var(--primary-text); font: 600 0.75rem/2 var(--font-sans); }
.after small { color: var(--muted-foreground); font-family: var(--font-sans); }

.promises {
  display: grid;
  grid-template-columns: repeat(auto-fit, minmax(11rem, 1fr));
  gap: 1.25rem;
}
.promises li {
  margin: 0;
  padding-top: 0.75rem;
  border-top: 1px solid var(--border);
  color: var(--muted-foreground);
}
.promises b { display: block; color: var(--foreground); }

@media (max-width: 36rem) {
  .example { grid-template-columns: 1fr; gap: 0.75rem; }
  .example :global(svg) { justify-self: center; rotate: 90deg; }
}
