.chores { display: grid; grid-template-columns: 1fr 1fr; gap: 0.5rem 1.25rem; }
.chores:not(:has(label)) { display: none; }
.chore { display: flex; align-items: center; gap: 0.5rem; font-weight: 400; }
.chore small { margin: 0; line-height: inherit; font-variant-numeric: tabular-nums; }
