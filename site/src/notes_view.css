.paper {
  display: grid;
  grid-template-columns: minmax(0, 1fr);
  gap: 1.5rem;
  padding: clamp(1rem, 3.5vw, 2.5rem);
  border: 1px solid var(--border);
  border-radius: var(--radius);
  outline: none;
  background: var(--card);
  box-shadow: var(--paper-shadow);
}

.masthead {
  display: flex;
  flex-wrap: wrap;
  gap: 1rem;
  justify-content: space-between;
  align-items: start;
}
.masthead label { width: 8rem; color: var(--muted-foreground); font-size: 0.75rem; }
h2 { font: 600 2.1rem/1.15 var(--serif); letter-spacing: -0.02em; }

.bump { margin-top: 0.5rem; color: var(--muted-foreground); }
.bump strong {
  padding: 0.15rem 0.6rem;
  border-radius: 1rem;
  background: var(--secondary);
  color: var(--foreground);
}
.bump .size-major { background: var(--destructive-soft); color: var(--destructive); }
.bump .size-minor { background: var(--selected); color: var(--primary-text); }

.how { margin: -0.75rem 0 0; }

h3 {
  margin-bottom: 0.4rem;
  padding-bottom: 0.4rem;
  border-bottom: 1px solid var(--border);
  color: var(--primary-text);
  font: 650 0.75rem var(--font-sans);
  letter-spacing: 0.08em;
  text-transform: uppercase;
}
.under-breaking h3 { color: var(--destructive); }

ul { margin: 0; padding: 0; list-style: none; }
.people {
  display: grid;
  grid-template-columns: repeat(auto-fill, minmax(min(16rem, 100%), 1fr));
  gap: 0.75rem;
  padding-top: 0.5rem;
}
.people li {
  display: grid;
  grid-template-columns: auto minmax(0, 1fr);
  gap: 0.15rem 0.5rem;
  align-content: start;
  margin: 0;
  line-height: 1.25;
}
.people li > :global(:first-child) { grid-row: span 3; }
.people small { color: var(--muted-foreground); }
.person, .work { overflow-wrap: anywhere; }
.person { font-weight: 600; }
.work { font-family: var(--serif); }
