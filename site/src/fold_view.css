h2 + p { margin: 0.5rem 0 0.75rem; font-family: var(--serif); overflow-wrap: anywhere; }
.search { width: 100%; }
.picker :global([role="listbox"]) { max-height: min(24rem, 50dvh); overflow-y: auto; }
.picker :global([role="option"]) { padding-block: 0.3rem; white-space: normal; overflow-wrap: anywhere; }
