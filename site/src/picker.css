h2 + p { margin: 0.5rem 0 0.75rem; }
.search { width: 100%; }
