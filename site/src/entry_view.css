.entry { margin: 0; padding: 0.2rem 0; }
.line { font: 1.0625rem/1.5 var(--serif); overflow-wrap: anywhere; }
.further { margin-left: 1.25rem; }
