.trace { --background: var(--card); }
.message { display: block; font: 0.8125rem/1.45 var(--mono); overflow-wrap: anywhere; }
small { display: block; color: var(--muted-foreground); font-weight: 400; }

.outcome {
  padding: 0.15rem 0.55rem;
  border-radius: 1rem;
  background: color-mix(in srgb, var(--tone) 16%, transparent);
  color: color-mix(in srgb, var(--tone) 60%, var(--foreground));
  font-size: 0.75rem;
  font-weight: 600;
}

.why { text-align: start; white-space: normal; overflow-wrap: anywhere; }
button.why { color: inherit; text-decoration-color: var(--input); font-weight: 400; }
span.why { margin-right: 0.6rem; color: var(--muted-foreground); }
