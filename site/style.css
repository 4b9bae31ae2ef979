@import "stet/look";

/* The copper of a still. */
@palette { color: #b4571c; gray: warm }

:root {
  --serif: "Iowan Old Style", Charter, "Bitstream Charter", "Sitka Text", Cambria, Georgia, serif;
  --mono: ui-monospace, "SF Mono", Menlo, Consolas, "DejaVu Sans Mono", monospace;
  --paper-shadow: 0 1px 2px rgb(60 30 0 / 5%), 0 12px 32px -16px rgb(60 30 0 / 22%);
}

html, body { background: light-dark(#f8f4ee, var(--background)); }
h1, h2, h3, p { margin: 0; }
code { font-family: var(--mono); }

/* An outcome has the same color wherever it's shown. */
.canceled { --tone: light-dark(#b8475f, #e5849a); }
.folded { --tone: light-dark(#2f7f95, #6bb9ce); }
.hidden { --tone: light-dark(#8c8478, #9b948a); }
.announced { --tone: light-dark(#c86a1e, #eb9a4f); }

.app { max-width: 84rem; margin: 0 auto; padding: 0 clamp(0.75rem, 2.5vw, 2rem) 3rem; }

.top { display: flex; align-items: center; gap: 0.25rem; min-height: 4.25rem; }
.top h1 {
  display: flex;
  align-items: center;
  gap: 0.65rem;
  margin-right: auto;
  font: 600 1.25rem/1.1 var(--serif);
}
.logo {
  display: grid;
  flex: none;
  place-items: center;
  width: 2.1rem;
  height: 2.1rem;
  border-radius: 0.6rem;
  background: var(--primary);
  color: var(--primary-foreground);
}

.bench {
  display: grid;
  grid-template-columns: 23rem minmax(0, 1fr);
  gap: 1.75rem;
  align-items: start;
}
.inputs, .results { display: grid; grid-template-columns: minmax(0, 1fr); gap: 1rem; }

.panel {
  display: grid;
  grid-template-columns: minmax(0, 1fr);
  gap: 0.75rem;
  padding: 1rem;
  border: 1px solid var(--border);
  border-radius: var(--radius);
  background: var(--card);
}
.panel > header { display: flex; align-items: center; }
.panel h2 { margin-right: auto; font-size: 0.9375rem; }
.toolbar { display: flex; align-items: center; gap: 0.5rem; }
.toolbar [role="tablist"] { flex: 1; }
.results [role="tabpanel"] { margin: 0; padding: 0; }
.hint { color: var(--muted-foreground); font-size: 0.8125rem; }

@media (max-width: 60rem) {
  .bench { grid-template-columns: minmax(0, 1fr); gap: 1rem; }

  /* In one column, the notes come before the filters. */
  .inputs { display: contents; }
  .inputs > .filters { order: 1; }
}
