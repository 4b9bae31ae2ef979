h2 + p { margin: 0.5rem 0 0.75rem; font-family: var(--serif); overflow-wrap: anywhere; }
.search { width: 100%; }
