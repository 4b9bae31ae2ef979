svg {
  display: block;
  width: 100%;
  height: 4.75rem;
  mask-image: linear-gradient(to right, transparent, black 12%);
}
path { fill: var(--tone); opacity: 0.85; }

@media (prefers-reduced-motion: no-preference) {
  path { transition: d 0.4s; }
  svg { animation: pour 0.8s ease-out; }
  @keyframes pour { from { clip-path: inset(0 100% 0 0); } to { clip-path: inset(0); } }
}

.stages { display: grid; grid-template-columns: repeat(5, minmax(0, 1fr)); }
.stage {
  display: grid;
  align-content: start;
  justify-content: stretch;
  gap: 0;
  padding: 0.4rem 0.1rem 0.5rem;
  border-radius: var(--radius);
  text-align: center;
  line-height: 1.3;
}
.stage:hover { background: color-mix(in srgb, var(--tone, gray) 12%, transparent); }
strong { color: var(--tone, inherit); font: 600 1.75rem/1.15 var(--serif); }
span { font-weight: 600; font-size: clamp(0.7rem, 2.9vw, 0.875rem); }
small { color: var(--muted-foreground); }
